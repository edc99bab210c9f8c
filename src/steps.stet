// One deduction, and the check that it follows from the facts that it cites.
import ./board { Board, Fact }
import ./conditions { conditions_of }
import ./letters { Letter, Letters }
import ./questions { Place, Quiz, Span }

pub data Choice { place: Place, letter: Letter }

pub fn Choice.fact(self) -> Fact { Fact { place: @place, letters: Letters.only(@letter) } }

// What a step points to. The key has a form of words for each case, and adds nothing to it.
pub type Evidence =
  // "Q1 is B, and Q3 would be A."
  | listed(facts: List<Fact>)
  // "Only Q2 and Q5 could be B", of the questions in `span`.
  | candidates(span: Span, letters: Letters, places: List<Place>)
  // "There is no such letter", as none is 4 letters from C.
  | no_such_letter

// Returns all that the evidence asserts about the answers.
pub fn Evidence.facts(self) -> List<Fact> {
  claim never panics

  match self {
    :listed(facts) => facts
    :candidates(span, letters, places) => {
      var facts = List<Fact>()
      for place in span.start..span.end {
        if not places.has(place) { facts.push(Fact { place, letters: letters.complement() }) }
      }

      facts
    }
    :no_such_letter => []
  }
}

pub type Argument =
  // One of these choices of a question is right, and they all have the same consequence.
  | outright(source: Fact)
  // This choice is right, and the evidence leaves just one way to meet its count.
  | no_slack(choice: Choice, evidence: Evidence)
  // None of these choices of a question can be true, given the evidence.
  | impossible(choices: Fact, evidence: Evidence)
  // This choice would force another one, which then couldn't be true.
  | backfires(choice: Choice, forced: Choice, evidence: Evidence)

pub data Step { argument: Argument, findings: List<Fact> }

// Returns all that the step takes as already established, which leaves out what it only supposes.
pub fn Step.givens(self) -> List<Fact> {
  claim never panics

  match @argument {
    :outright(source) => if source.letters == Letters.full() { [] } else { [source] }
    :no_slack(choice, evidence) => [choice.fact()] + evidence.facts()
    :impossible(choices, evidence) => evidence.facts().filter(fact => not choices.implies(fact))
    :backfires(choice, forced, evidence) => evidence.facts()
      .filter(fact => not choice.fact().implies(fact) and not forced.fact().implies(fact))
  }
}

// Returns the question that the argument starts from.
pub fn Step.first_place(self) -> Place {
  match @argument {
    :outright(choices) | :impossible(choices, _) => choices.place
    :no_slack(choice, _) | :backfires(choice, _, _) => choice.place
  }
}

// Returns the question that the argument ends with. It would be left with no true choice if a
// finding were wrong.
pub fn Step.witness(self) -> Place {
  match @argument {
    :outright(choices) | :impossible(choices, _) => choices.place
    :no_slack(choice, _) => choice.place
    :backfires(_, forced, _) => forced.place
  }
}

// Reports whether `choice` can't be true on this board.
fn is_false(quiz: Quiz, board: Board, choice: Choice) -> Bool {
  require board.size() == quiz.size() and choice.place < quiz.size()
  claim every answers: List<Letter> {
    if result and quiz.is_right_at(choice.place, answers) and board.allows(answers) {
      answers[choice.place] != choice.letter
    }
  }

  conditions_of(quiz, choice.place, choice.letter).any(condition => board.breaks(condition))
}

// Reports whether two choices can't both be right, going only by the questions that `step` quotes.
fn clash(quiz: Quiz, board: Board, step: Step, first: Choice, second: Choice) -> Bool {
  require board.size() == quiz.size() and first.place < quiz.size() and second.place < quiz.size()
  claim every answers: List<Letter> {
    if result and step.quotes_are_right(quiz, answers) and board.allows(answers) {
      answers[first.place] != first.letter or answers[second.place] != second.letter
    }
  }

  var supposed = copy board
  supposed.learn(first.fact())
  supposed.learn(second.fact())
  supposed.possible[first.place].is_empty()
    or supposed.possible[second.place].is_empty()
    or (first.place == step.first_place() and is_false(quiz, supposed, first))
    or (second.place == step.witness() and is_false(quiz, supposed, second))
}

// Reports whether every letter that `finding` crosses out clashes with every choice of the witness.
fn is_supported(quiz: Quiz, board: Board, step: Step, finding: Fact) -> Bool {
  require board.size() == quiz.size()
    and step.witness() < quiz.size()
    and finding.place < quiz.size()
  claim every answers: List<Letter> {
    if result and step.quotes_are_right(quiz, answers) and board.allows(answers) {
      finding.holds(answers)
    }
  }

  Letter.all.all(letter => {
    crossed_out = Choice { place: finding.place, letter }
    finding.letters.has(letter)
      or Letter.all.all(other => clash(quiz, board, step, crossed_out, Choice {
        place: step.witness(),
        letter: other,
      }))
  })
}

// `answers` gets right the one or two questions that the step quotes.
spec fn Step.quotes_are_right(self, quiz: Quiz, answers: [Letter]) -> Bool {
  quiz.is_right_at(@first_place(), answers) and quiz.is_right_at(@witness(), answers)
}

// The findings hold of every list that agrees with the givens and gets the quoted questions right,
// however wrong it gets the others. Only one list gets them all right, so to speak of just that one
// would let any true finding "follow" from nothing.
pub spec fn Step.follows(self, quiz: Quiz) -> Bool {
  every answers: List<Letter> {
    if @quotes_are_right(quiz, answers) and every given in @givens() { given.holds(answers) } {
      every finding in @findings { finding.holds(answers) }
    }
  }
}

// Checks the step on a board that holds its givens and nothing else, so it can't lean on anything
// that it doesn't cite.
pub fn Step.is_sound(self, quiz: Quiz) -> Bool {
  claim if result {
    @first_place() < quiz.size() and @witness() < quiz.size() and @follows(quiz)
  }

  if @first_place() >= quiz.size() or @witness() >= quiz.size() { return false }
  board = Board.knowing(quiz.size(), @givens())
  @findings.all(finding => is_supported(quiz, board, self, finding))
}
