import ./maker { QuizSize, make }
import ./puzzles { recertify }
import ./samples { small_puzzle, small_steps }

test "the small quiz's key" {
  written = sections(small_puzzle())
  expect written.map(section => section.heading()) == ["Q1 is C", "Q2 is A", "Q3 is D"]
  expect written[0].paragraphs[0]
    == "If Q1 is A, then Q2 is B. If Q2 is B, then Q1 is B. But Q1 would be A. So Q1 is not A."
  expect written[0].paragraphs[3].ends_with("So Q1 is not E. That leaves C for Q1.")
  expect written[1].paragraphs == ["Q1 is C, which says that Q2 is A."]
}

test "a section that runs on past its answer ends with the closing sentence, if it needs one" {
  // Steps 3 and 4 give the first two answers, and each trades places with a step about Q3.
  steps = small_steps()
  answers_last = [0, 1, 2, 5, 3, 6, 4, 7, 8].map(at => steps[at])
  moved = [0, 1, 2, 3, 5, 4, 6, 7, 8].map(at => steps[at])
  written = sections(recertify(small_puzzle(answers_last), moved))
  expect written[0].paragraphs[3].ends_with("So Q1 is not E.")
  expect written[0].paragraphs[4].ends_with("So Q3 is not A. That leaves C for Q1.")
  expect written[1].paragraphs == [
    "Q1 is C, which says that Q2 is A.",
    "If Q3 is B, then exactly 3 answers are A. But Q3 would be B. So Q3 is not B.",
  ]
}

test "a key gives each answer once, and ends with the whole board settled" (
  size: QuizSize,
  seed: u64,
) {
  set_time_limit(120s)
  puzzle = make(size, seed)
  written = sections(puzzle)
  given = written.flat_map(section => section.answers).sorted_by(answer => answer.place)
  expect given.map(answer => answer.letter) == puzzle.answers
  expect written[written.size - 1].board.open_places().is_empty()
}

test "the key doesn't say that only Q2 could be B when Q5 is B too" {
  paragraphs = sections(make(5, 6)).flat_map(section => section.paragraphs)
  expect paragraphs.filter(paragraph => paragraph.starts_with("Q5 is B, which says")) == [
    "Q5 is B, which says that exactly 1 of Q1–Q4 is B. We know that among Q1–Q4, only Q2 could be B. So Q2 is B.",
  ]
}

test "a plain deduction stays behind the look-ahead that it needs, and passes the others" {
  expect sections(make(5, 14))[0].paragraphs.map(paragraph => paragraph.cut(',').0)
    == ["If Q4 is B", "If Q4 is E", "Q4 is A", "If Q5 is A", "If Q5 is E"]
}

// The first of these crosses out what the third supposes, and passes it only once it's plain
// itself.
test "a look-ahead is cut short if another that's cut short moves ahead of it" {
  expect sections(make(5, 15))[0].paragraphs[2..5] == [
    "If Q3 is A, then the first A is Q1. But Q1 is not A. So Q3 is not A.",
    "If Q4 is B, then exactly 3 of Q1–Q4 are A. But then among Q1–Q4, only Q2 could be A. So Q4 is not B.",
    "If Q1 is D, then the last A is Q3. But Q3 is not A. So Q1 is not D.",
  ]
}
