// One deduction. The key has a paragraph for each, and `reasoning.is_sound` checks it.
import ./board { Fact }
import ./letters { Letter, Letters }
import ./questions { Place, Span }

pub data Choice { place: Place, letter: Letter }

pub fn Choice.fact(self) -> Fact { Fact { place: @place, letters: Letters.only(@letter) } }

// What a step points to. The key has a form of words for each case, and adds nothing to it.
pub type Evidence =
  // "Q1 is B, and Q3 would be A."
  | listed(facts: List<Fact>)
  // "Among Q1–Q6, only Q2 and Q5 could be B."
  | candidates(span: Span, letters: Letters, places: List<Place>)
  // "There is no such letter", as none is 4 letters from C.
  | no_such_letter

// Returns all that the evidence asserts about the answers.
pub fn Evidence.facts(self) -> List<Fact> {
  claim never panics

  // To name the candidates is to rule the letters out of the rest of the span, and nothing more.
  claim if self is :candidates(span, letters, places) {
    every fact: Fact {
      result.has(fact)
        == (span.has(fact.place)
          and not places.has(fact.place)
          and fact.letters == letters.complement())
    }
  }

  match self {
    :listed(facts) => facts
    :candidates(span, letters, places) => {
      var facts = List<Fact>()
      for place in span.start..span.end {
        if not places.has(place) { facts.push(Fact { place, letters: letters.complement() }) }
      }

      facts
    }
    :no_such_letter => []
  }
}

pub type Argument =
  // One of these choices of a question is right, and they all have the same consequence.
  | outright(source: Fact)
  // This choice is right, and the evidence leaves just one way to meet its count.
  | no_slack(choice: Choice, evidence: Evidence)
  // None of these choices of a question can be true, given the evidence.
  | rejection(choices: Fact, evidence: Evidence)
  // This choice would force another one, which then couldn't be true.
  | look_ahead(choice: Choice, forced: Choice, evidence: Evidence)

pub data Step { argument: Argument, findings: List<Fact> }

pub fn Step.is_look_ahead(self) -> Bool { @argument is :look_ahead(_, _, _) }

pub spec fn has_no_look_ahead(steps: [Step]) -> Bool {
  every step in steps { step.argument is not :look_ahead(_, _, _) }
}

// Returns all that the step takes as already established, which leaves out what it only supposes.
pub fn Step.givens(self) -> List<Fact> {
  claim never panics

  match @argument {
    :outright(source) => if source.letters == Letters.full() { [] } else { [source] }
    :no_slack(choice, evidence) => [choice.fact()] + evidence.facts()
    :rejection(choices, evidence) => evidence.facts().filter(fact => not choices.implies(fact))
    :look_ahead(choice, forced, evidence) => evidence.facts()
      .filter(fact => not choice.fact().implies(fact) and not forced.fact().implies(fact))
  }
}

// Returns the question that the argument starts from.
pub fn Step.first_place(self) -> Place {
  match @argument {
    :outright(choices) | :rejection(choices, _) => choices.place
    :no_slack(choice, _) | :look_ahead(choice, _, _) => choice.place
  }
}

// Returns the question that the argument ends with. It would be left with no true choice if a
// finding were wrong.
pub fn Step.witness(self) -> Place {
  match @argument {
    :outright(choices) | :rejection(choices, _) => choices.place
    :no_slack(choice, _) => choice.place
    :look_ahead(_, forced, _) => forced.place
  }
}
