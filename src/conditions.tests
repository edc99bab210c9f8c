test "the first B is question 3 if that one is B and the two before it aren't" {
  question: Question = :locate(:first, :letter(:b), [2, none, 0, 1, 3])
  quiz = Quiz { questions: List.filled(4, question) }
  letters = Letters.only(:b)
  expect conditions_of(quiz, 0, :a) == [
    Condition { span: Span { start: 2, end: 3 }, letters, count: 1 },
    Condition { span: Span { start: 0, end: 2 }, letters, count: 0 },
  ]
  expect conditions_of(quiz, 0, :b)
    == [Condition { span: Span { start: 0, end: 4 }, letters, count: 0 }]
}

test "a distance reaches either way from the chosen letter, as far as the alphabet goes" {
  question: Question = :distance(1, [1, 4, 2, 0, 3])
  quiz = Quiz { questions: List.filled(2, question) }
  reached = Letter.all.map(letter => conditions_of(quiz, 0, letter)[0].letters.list())
  expect reached == [[:b], [], [:a, :e], [:d], [:b]]
}
