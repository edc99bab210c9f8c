import ./letters { Letter }
import ./puzzles { certify }
import ./questions { Question, Span }
import ./samples { answers_of, small_quiz }

test "the small quiz is solved, by steps that pass the check" {
  attempt = solve(small_quiz())
  expect attempt.board.open_places().is_empty()
  expect certify(small_quiz(), answers_of("CAD"), attempt.steps).steps.size == 9
}

test "two questions that agree on anything give no step" {
  in_order = [Letter.a, :b, :c, :d, :e]
  attempt = solve(Quiz { questions: [:answer_to(1, in_order), :answer_to(0, in_order)] })
  expect attempt == Attempt { steps: [], board: Board.blank(2), near_miss: 0 }
}

test "deductions that lead to no answer are left out of the explanation" {
  // A and A fit these two, and so do C and D, though neither can be B.
  pair: List<Question> = [:distance(3, [0, 4, 1, 2, 3]), :distance(2, [0, 4, 2, 1, 3])]
  attempt = solve(Quiz { questions: small_quiz().questions[..2] + pair })
  expect attempt.board.open_places() == [2, 3]
  expect attempt.steps.all(step => step.findings.all(finding => finding.place is not 2 | 3))
  expect attempt.near_miss > 0
}

test "a quiz that needs a look-ahead for its first answer is stuck without one" {
  attempt = solve(small_quiz(), each(LookAheadPolicy.nowhere, LookAheadPolicy.after_first_answer))
  expect attempt.steps == [] and attempt.board.open_places() == [0, 1, 2]
}

test "a look-ahead that has to wait for the first answer comes after it" {
  // Of this question's choices, only A doesn't defeat itself.
  foothold: Question = :count(Span.only(3), :own_answer, [1, 0, 2, 3, 4])
  quiz = Quiz { questions: small_quiz().questions + [foothold] }
  expect solve(quiz, :nowhere).board.open_places() == [0, 1, 2]

  attempt = solve(quiz, :after_first_answer)
  expect attempt.board.open_places() == []
  expect attempt.steps.find_where(step => step.is_look_ahead()) == 4
}
