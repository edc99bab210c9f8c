import ./questions { Span }

fn count_of_b(count: Size) -> Condition {
  Condition { span: Span { start: 0, end: 3 }, letters: Letters.only(:b), count }
}

test "a count is broken once too many answers are sure, or too few are possible" {
  var board = Board.blank(4)
  expect [0, 1, 2, 3, 4].filter(count => board.breaks(count_of_b(Size(count)))) == [4]

  board.learn(Fact { place: 0, letters: Letters.only(:b) })
  board.learn(Fact { place: 1, letters: Letters.only(:b).complement() })
  board.learn(Fact { place: 3, letters: Letters.only(:b) })  // This one is outside the span.
  expect [0, 1, 2, 3, 4].filter(count => board.breaks(count_of_b(Size(count)))) == [0, 3, 4]
}

test "facts add up to an answer" {
  var board = Board.blank(1)
  board.learn(Fact { place: 0, letters: Letters.matching(letter => letter.is_vowel()) })
  expect board.answer(0) is none
  expect board.knows(Fact { place: 0, letters: Letters.only(:c).complement() })
  expect not board.knows(Fact { place: 0, letters: Letters.only(:e) })

  board.learn(Fact { place: 0, letters: Letters.only(:a).complement() })
  expect board.answer(0) == :e
}
