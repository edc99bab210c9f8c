import ./maker { QuizSize, make }
import ./svg_reading { labels, words }

test "the sheet has every question with its choices, above the grid" (size: QuizSize, seed: u64) {
  set_time_limit(120s)
  puzzle = make(size, seed)
  svg = draw(puzzle, "an edition")
  var expected = List<Text>()
  for place, question in puzzle.quiz.questions {
    expected.push("Q{place + 1} {prompt(question, place, size)}")
    for letter in Letter.all {
      expected.push("{letter.text} {choice_label(question, letter)}")
    }
  }

  expect words(svg).contains(expected.join(" "))
  expect labels(svg).all(label => if label.words.starts_with("Q") {
    questions_top < label.y < questions_bottom
  } else {
    true
  })
}

test "the longest question, in every place, still leaves room between rows" {
  size = Size(each(max_in_one_column, 30))
  quiz = Quiz { questions: List.filled(size, :locate(:first, :own_answer, [0, 1, 2, 3, none])) }
  (width, scale) = if size == 30 { (330, compact) } else { (right_edge - margin, roomy) }
  drawn = labels(
    column(quiz, Span { start: 0, end: 15 }, margin, width, scale).map(part => part.xml()).join("")
  )
  for at, label in drawn {
    if at > 0 and label.x == margin { expect label.y - drawn[at - 1].y >= scale.line_height }
  }
}
