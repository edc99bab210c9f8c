// What a step may say, given all that the key has shown before it.
import ./board { Fact }
import ./letters { Letter }
import ./puzzles { is_crossed_out }
import ./questions { Place }
import ./steps { Evidence, Step }

// Each "could be" names just the questions that still could, at that point in the key.
pub spec fn has_current_candidates(steps: [Step]) -> Bool {
  every at, step in steps { is_current(step, steps, at) }
}

spec fn is_current(step: Step, steps: [Step], count: Int) -> Bool {
  match step.argument {
    :outright(_) => true
    :no_slack(_, evidence) => names_just_those_left(evidence, [], steps, count)
    :impossible(choices, evidence) => names_just_those_left(evidence, [choices], steps, count)
    :backfires(choice, forced, evidence) =>
      names_just_those_left(evidence, [choice.fact(), forced.fact()], steps, count)
  }
}

// A question is a candidate if the first `count` steps leave it one of the letters, unless it's
// `supposed` to be something else.
spec fn names_just_those_left(
  evidence: Evidence,
  supposed: [Fact],
  steps: [Step],
  count: Int,
) -> Bool {
  :candidates(span, letters, places) = evidence else return true
  every place: Place {
    places.has(place)
      == (span.has(place)
        and (any letter: Letter {
          letters.has(letter) and not is_crossed_out(place, letter, steps, count)
        })
        and every guess in supposed { guess.place != place or guess.letters.overlaps(letters) })
  }
}
