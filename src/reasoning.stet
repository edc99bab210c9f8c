// What makes a step good reasoning, and the check that it is.
//
// The specs here speak of every list that gets one question right, however wrong it gets the
// others. Only one list gets them all right, so any true finding would "follow" of that one from
// nothing.
import ./board { Board, Fact }
import ./conditions { conditions_of }
import ./letters { Letter }
import ./questions { Place, Quiz, Span }
import ./steps { Choice, Evidence, Step }

pub spec fn all_hold(facts: [Fact], answers: [Letter]) -> Bool {
  every fact in facts { fact.holds(answers) }
}

// The findings follow from the givens, and from the one or two questions that the step quotes.
pub spec fn follows(quiz: Quiz, step: Step) -> Bool {
  step.first_place() < quiz.size()
    and step.witness() < quiz.size()
    and every answers: List<Letter> {
      if quiz.is_right_at(step.first_place(), answers)
          and quiz.is_right_at(step.witness(), answers)
          and all_hold(step.givens(), answers) {
        all_hold(step.findings, answers)
      }
    }
}

// Each sentence of the step's paragraph holds up, and not just its conclusion.
pub spec fn is_well_argued(quiz: Quiz, step: Step) -> Bool {
  opaque
  match step.argument {
    :outright(source) => shows(quiz, source, [], step.findings)
    :no_slack(choice, evidence) => shows(quiz, choice.fact(), evidence.facts(), step.findings)
      and suits(quiz, choice.place, evidence)
    :rejection(choices, evidence) => refutes(quiz, choices, evidence.facts())
      and suits(quiz, choices.place, evidence)
      and step.findings == [choices.negation()]
    :look_ahead(choice, forced, evidence) => shows(quiz, choice.fact(), [], [forced.fact()])
      and refutes(quiz, forced.fact(), evidence.facts())
      and suits(quiz, forced.place, evidence)
      and step.findings == [choice.fact().negation()]
  }
}

// If one of `choices` is the right answer to its question, and `cited` holds, then so does `found`.
spec fn shows(quiz: Quiz, choices: Fact, cited: [Fact], found: [Fact]) -> Bool {
  every answers: List<Letter> {
    if quiz.is_right_at(choices.place, answers)
        and choices.holds(answers)
        and all_hold(cited, answers) {
      all_hold(found, answers)
    }
  }
}

// None of `choices` is a right answer to its question while `cited` holds.
spec fn refutes(quiz: Quiz, choices: Fact, cited: [Fact]) -> Bool {
  every answers: List<Letter> {
    if choices.holds(answers) and all_hold(cited, answers) {
      not quiz.is_right_at(choices.place, answers)
    }
  }
}

// Reports whether the evidence can be understood after the question at `place` has been quoted.
// Candidates answer a count, so they have to be drawn from just the questions that it counts.
fn suits(quiz: Quiz, place: Place, evidence: Evidence) -> Bool {
  claim never panics

  question = quiz.questions.get(place) else return false
  match evidence {
    :listed(facts) => not facts.is_empty()
    :candidates(span, _, _) => match question {
      :count(counted, _, _) => span == counted
      :frequency(_, _) => span == Span { start: 0, end: quiz.size() }
      else => false
    }
    :no_such_letter => question is :distance(_, _)
  }
}

// Checks each link of the argument on a board that holds just what that link cites, so it can't
// lean on anything else.
pub fn is_sound(quiz: Quiz, step: Step) -> Bool {
  claim if result { is_well_argued(quiz, step) }
  claim if result { follows(quiz, step) }

  if step.first_place() >= quiz.size() or step.witness() >= quiz.size() { return false }
  match step.argument {
    :outright(source) => leads_to(quiz, source, [], step.findings)
    :no_slack(choice, evidence) => suits(quiz, choice.place, evidence)
      and leads_to(quiz, choice.fact(), evidence.facts(), step.findings)
    :rejection(choices, evidence) => suits(quiz, choices.place, evidence)
      and are_false(quiz, choices, evidence.facts())
      and step.findings == [choices.negation()]
    :look_ahead(choice, forced, evidence) => suits(quiz, forced.place, evidence)
      and leads_to(quiz, choice.fact(), [], [forced.fact()])
      and are_false(quiz, forced.fact(), evidence.facts())
      and step.findings == [choice.fact().negation()]
  }
}

// Tries each letter that a finding crosses out, and reports whether all the choices are then false.
fn leads_to(quiz: Quiz, choices: Fact, cited: [Fact], found: [Fact]) -> Bool {
  require choices.place < quiz.size()
  claim if result { shows(quiz, choices, cited, found) }

  found.all(
    finding => finding.place < quiz.size() and Letter.all.all(letter => {
      crossed_out = Choice { place: finding.place, letter }
      finding.letters.has(letter) or are_false(quiz, choices, cited + [crossed_out.fact()])
    })
  )
}

fn are_false(quiz: Quiz, choices: Fact, cited: [Fact]) -> Bool {
  require choices.place < quiz.size()
  claim if result { refutes(quiz, choices, cited) }

  board = Board.knowing(quiz.size(), cited)
  Letter.all.all(
    letter => not choices.letters.has(letter)
      or is_false(quiz, board, Choice { place: choices.place, letter })
  )
}

// Reports whether `choice` can't be true on this board.
fn is_false(quiz: Quiz, board: Board, choice: Choice) -> Bool {
  require board.size() == quiz.size() and choice.place < quiz.size()
  claim every answers: List<Letter> {
    if result and quiz.is_right_at(choice.place, answers) and board.allows(answers) {
      answers[choice.place] != choice.letter
    }
  }

  if not board.possible[choice.place].has(choice.letter) { return true }
  var supposed = copy board
  supposed.learn(choice.fact())
  conditions_of(quiz, choice.place, choice.letter).any(condition => supposed.breaks(condition))
}
