import ./puzzles { certify }
import ./samples { answers_of, small_quiz }
import ./solver { solve }

test "a stage ends as soon as there's a new answer, and announces it once" {
  found = stages(certify(small_quiz(), answers_of("CAD"), solve(small_quiz()).steps))
  expect found.map(stage => (stage.start, stage.end)) == [(0, 4), (4, 5), (5, 9)]
  expect found.map(stage => stage.answers.map(answer => answer.place)) == [[0], [1], [2]]
}

test "a stage runs on past its answer while the next step continues it" {
  var steps = solve(small_quiz()).steps
  steps[5].continues_stage = true
  found = stages(certify(small_quiz(), answers_of("CAD"), steps))
  expect found.map(stage => (stage.start, stage.end)) == [(0, 4), (4, 6), (6, 9)]
  expect found.map(stage => stage.answers.map(answer => answer.place)) == [[0], [1], [2]]
}
