import ./puzzles { recertify }
import ./samples { small_puzzle, small_steps }

test "a stage ends as soon as there's a new answer, and announces it once" {
  found = small_puzzle().stages
  expect found.map(stage => (stage.start, stage.end)) == [(0, 4), (4, 5), (5, 9)]
  expect found.map(stage => stage.answers.map(answer => answer.place)) == [[0], [1], [2]]
}

test "a stage keeps a step that moves past its answer" {
  steps = small_steps()
  var answer_last = copy steps
  answer_last.swap(4, 5)
  found = recertify(small_puzzle(answer_last), steps).stages
  expect found.map(stage => (stage.start, stage.end)) == [(0, 4), (4, 6), (6, 9)]
  expect found.map(stage => stage.answers.map(answer => answer.place)) == [[0], [1], [2]]
}
