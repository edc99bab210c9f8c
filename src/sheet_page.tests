import ./key
import ./key_making { puzzle_with_key }
import ./maker { QuizSize, make }
import ./page_fit { misfits }
import ./samples { answers_of, small_puzzle, small_quiz, small_steps }
import ./svg_reading { labels, words }

test "the sheet has every question with its choices, above the grid" (size: QuizSize, seed: u64) {
  set_time_limit(120s)
  puzzle = make(size, seed)
  svg = draw(puzzle, "an edition")
  var expected = List<Text>()
  for place, question in puzzle.quiz.questions {
    expected.push("Q{place + 1} {prompt(question, place, size)}")
    for letter in Letter.all {
      expected.push("{letter.text} {choice_label(question, letter)}")
    }
  }

  expect words(svg).contains(expected.join(" "))
  expect misfits(svg) == []
  expect labels(svg).all(label => if label.words.starts_with("Q") {
    questions_top < label.y < questions_bottom
  } else {
    true
  })
}

test "the hint names the question that the key starts from, upside down at the foot" (
  size: QuizSize,
  seed: u64,
) {
  set_time_limit(120s)
  puzzle = make(size, seed)
  svg = draw(puzzle, "an edition")
  (upright, some(rest)) =
    svg.cut_text("<g transform='rotate(180 ") else panic("nothing is upside down")
  [hint] = labels(rest.cut_text("</g>").0) else panic("the hint isn't all that's upside down")

  // With nothing known yet, the key opens with "If Q4 is…" or "Whatever Q4 is…".
  opening = key.sections(puzzle)[0].paragraphs[0].words().list()
  expect opening[0] == "If" or opening[0] == "Whatever"
  expect hint.words == "Stuck? There is a foothold in {opening[1]}."

  // It turns about its own position, and then hangs below that.
  expect rest.starts_with("{hint.x} {hint.y})")
  expect labels(upright).all(label => label.y < hint.y) and hint.y + hint.size < drawing.page_height
}

// Few quizzes open this way, so the test above may not meet one.
test "if the opening looks one question ahead, the hint names the one that it starts from" {
  puzzle = small_puzzle()
  expect key.sections(puzzle)[0].paragraphs[0].starts_with("If Q1 is A, then Q2 is B. If Q2")
  expect words(draw(puzzle, "an edition")).ends_with("There is a foothold in Q1.")
}

test "if a plain deduction moves ahead of the opening, the hint names its question" {
  var steps = small_steps()
  about_q3 = steps.remove(5)
  steps.insert(1, about_q3)
  puzzle = puzzle_with_key(small_quiz(), answers_of("CAD"), steps)
  expect key.sections(puzzle)[0].paragraphs[0].starts_with("If Q3 is A")
  expect words(draw(puzzle, "an edition")).ends_with("There is a foothold in Q3.")
}

test "the longest question, in every place, still leaves room between rows" {
  size = Size(each(max_in_one_column, 30))
  quiz = Quiz { questions: List.filled(size, :locate(:first, :own_answer, [0, 1, 2, 3, none])) }
  (width, scale) = if size == 30 { (half_width, compact) } else { (content_width, roomy) }
  drawn = labels(
    column(quiz, Span { start: 0, end: 15 }, margin, width, scale).map(part => part.xml()).join("")
  )
  for at, label in drawn {
    if at > 0 and label.x == margin { expect label.y - drawn[at - 1].y >= scale.line_height }
  }
}
