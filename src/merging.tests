import ./questions { Place, Question }
import ./samples { fact }

fn rejection(place: Place, letters: Str, known: [Fact]) -> Step {
  choices = fact(place, letters)
  Step { argument: :rejection(choices, :listed(known)), findings: [choices.negation()] }
}

// Its choices say that the first B is Q3, Q4, Q5 or Q6, or that there is none.
const first_b: Question = :locate(:first, :letter(:b), [2, 3, 4, 5, none])

fn merged(steps: [Step]) -> List<Step> {
  merge_rejections(Quiz { questions: List.filled(6, first_b) }, steps)
}

test "choices that fail for the same reason are merged, even if another comes between" {
  early_b = [fact(2, "B")]
  other = rejection(0, "C", [fact(3, "B")])
  expect merged([rejection(0, "B", early_b), other, rejection(0, "E", early_b)])
    == [rejection(0, "BE", early_b), other]
}

test "choices that each name a wrong answer are merged, and keep all their evidence" {
  expect merged([rejection(0, "A", [fact(2, "C")]), rejection(0, "D", [fact(5, "E")])])
    == [rejection(0, "AD", [fact(2, "C"), fact(5, "E")])]
}

test "nothing is merged across another question's step, which it might depend on" {
  early_b = [fact(2, "B")]
  steps = [rejection(0, "C", early_b), rejection(1, "C", early_b), rejection(0, "D", early_b)]
  expect merged(steps) == steps
}
