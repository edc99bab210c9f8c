import ./puzzles { certify, recertify }
import ./samples { answers_of, small_quiz }
import ./solver { solve }

test "a stage ends as soon as there's a new answer, and announces it once" {
  found = certify(small_quiz(), answers_of("CAD"), solve(small_quiz()).steps).stages
  expect found.map(stage => (stage.start, stage.end)) == [(0, 4), (4, 5), (5, 9)]
  expect found.map(stage => stage.answers.map(answer => answer.place)) == [[0], [1], [2]]
}

test "a stage keeps a step that moves past its answer" {
  steps = solve(small_quiz()).steps
  var answer_last = copy steps
  answer_last.swap(4, 5)
  found = recertify(certify(small_quiz(), answers_of("CAD"), answer_last), steps).stages
  expect found.map(stage => (stage.start, stage.end)) == [(0, 4), (4, 6), (6, 9)]
  expect found.map(stage => stage.answers.map(answer => answer.place)) == [[0], [1], [2]]
}
