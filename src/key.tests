import ./maker { QuizSize, make }
import ./samples { small_puzzle }

test "the small quiz's key" {
  written = sections(small_puzzle())
  expect written.map(section => section.heading()) == ["Q1 is C", "Q2 is A", "Q3 is D"]
  expect written[0].paragraphs[0]
    == "If Q1 is A, then Q2 is B. If Q2 is B, then Q1 is B. But Q1 would be A. So Q1 is not A."
  expect written[0].paragraphs[3].ends_with("So Q1 is not E. That leaves C for Q1.")
  expect written[1].paragraphs == ["Q1 is C, which says that Q2 is A."]
}

test "a key gives each answer once, and ends with the whole board settled" (
  size: QuizSize,
  seed: u64,
) {
  set_time_limit(120s)
  puzzle = make(size, seed)
  written = sections(puzzle)
  given = written.flat_map(section => section.answers).sorted_by(answer => answer.place)
  expect given.map(answer => answer.letter) == puzzle.answers
  expect written[written.size - 1].board.open_places().is_empty()
}

test "the key doesn't say that only Q2 could be B when Q5 is B too" {
  paragraphs = sections(make(5, 6)).flat_map(section => section.paragraphs)
  expect paragraphs.filter(paragraph => paragraph.starts_with("Q5 is B, which says")) == [
    "Q5 is B, which says that exactly 1 of Q1–Q4 is B. We know that among Q1–Q4, only Q2 could be B. So Q2 is B.",
  ]
}
