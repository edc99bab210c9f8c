import ./questions { Question }
import ./samples { fact, rejection }

// Its choices say that the first B is Q3, Q4, Q5 or Q6, or that there is none.
const first_b: Question = :locate(:first, :letter(:b), [2, 3, 4, 5, none])

fn merged(steps: [Step]) -> List<Step> {
  merge_rejections(Quiz { questions: List.filled(6, first_b) }, steps)
}

test "choices that fail for the same reason are merged, even if another comes between" {
  early_b: Evidence = :listed([fact(2, "B")])
  other = rejection(fact(0, "C"), :listed([fact(3, "B")]))
  expect merged([rejection(fact(0, "B"), early_b), other, rejection(fact(0, "E"), early_b)])
    == [rejection(fact(0, "BE"), early_b), other]
}

test "choices that each name a wrong answer are merged, and keep all their evidence" {
  expect merged([
    rejection(fact(0, "A"), :listed([fact(2, "C")])),
    rejection(fact(0, "D"), :listed([fact(5, "E")])),
  ]) == [rejection(fact(0, "AD"), :listed([fact(2, "C"), fact(5, "E")]))]
}

test "nothing is merged across another question's step, which it might depend on" {
  early_b: Evidence = :listed([fact(2, "B")])
  steps = [
    rejection(fact(0, "C"), early_b),
    rejection(fact(1, "C"), early_b),
    rejection(fact(0, "D"), early_b),
  ]
  expect merged(steps) == steps
}
