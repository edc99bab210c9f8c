import ./letters { Letter }
import ./puzzles { certify }
import ./questions { Question }
import ./samples { answers_of, small_quiz }

test "the small quiz is solved, by steps that pass the check" {
  attempt = solve(small_quiz())
  expect attempt.board.open_places().is_empty()
  expect certify(small_quiz(), answers_of("CAD"), attempt.steps).steps.size == 9
}

test "two questions that agree on anything give no step" {
  in_order = [Letter.a, :b, :c, :d, :e]
  attempt = solve(Quiz { questions: [:answer_to(1, in_order), :answer_to(0, in_order)] })
  expect attempt == Attempt { steps: [], board: Board.blank(2), near_miss: 0 }
}

test "deductions that lead to no answer are left out of the explanation" {
  // A and A fit these two, and so do C and D, though neither can be B.
  pair: List<Question> = [:distance(3, [0, 4, 1, 2, 3]), :distance(2, [0, 4, 2, 1, 3])]
  attempt = solve(Quiz { questions: small_quiz().questions[..2] + pair })
  expect attempt.board.open_places() == [2, 3]
  expect attempt.steps.all(step => step.findings.all(finding => finding.place is not 2 | 3))
  expect attempt.near_miss > 0
}
