import ./puzzles { certify }
import ./samples { answers_of, small_quiz }
import ./solver { solve }

test "a stage ends as soon as there's a new answer, and announces it once" {
  found = stages(certify(small_quiz(), answers_of("CAD"), solve(small_quiz()).steps))
  expect found.map(stage => (stage.start, stage.end)) == [(0, 4), (4, 5), (5, 9)]
  expect found.map(stage => stage.answers.map(answer => answer.place)) == [[0], [1], [2]]
}
