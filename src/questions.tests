import ./samples { answers_of }

// Returns the true choices of a question at `place`, when the answers are B A C B E A B.
fn true_choices(place: Place, question: Question) -> Text {
  answers = answers_of("BACBEAB")
  Letter.all
    .filter(letter => question.is_true(place, letter, answers))
    .map(letter => letter.text)
    .join("")
}

test "a search finds the nearest match in its direction, or none" {
  choices: [Place?; 5] = [0, 3, 6, 1, none]
  expect true_choices(3, :locate(:first, :letter(:b), choices)) == "A"
  expect true_choices(3, :locate(:last, :letter(:b), choices)) == "C"
  expect true_choices(3, :locate(:first, :vowel, choices)) == "D"
  expect true_choices(3, :locate(:last, :letter(:d), choices)) == "E"
}

test "next and previous leave out the question that asks, and first and last don't" {
  expect true_choices(1, :locate(:next, :own_answer, [2, 3, 5, 6, none])) == "C"
  expect true_choices(6, :locate(:previous, :own_answer, [0, 3, 4, 5, none])) == "B"
  expect true_choices(2, :locate(:next, :own_answer, [3, 4, 5, 6, none])) == "E"
  expect true_choices(4, :locate(:previous, :own_answer, [0, 1, 2, 3, none])) == "E"
  expect true_choices(0, :locate(:first, :own_answer, [0, 3, 6, 1, none])) == "A"
}

test "a question doesn't fit if it points outside the quiz or its own search" {
  expect Question.answer_to(6, [:a, :b, :c, :d, :e]).fits(0, 7)
  expect not Question.answer_to(7, [:a, :b, :c, :d, :e]).fits(0, 7)
  expect not Question.locate(:next, :vowel, [2, 3, 4, 5, none]).fits(2, 7)
}

test "a count includes the question that asks, if it's in the span" {
  expect true_choices(0, :count(Span { start: 0, end: 7 }, :own_answer, [0, 1, 2, 3, 4])) == "D"
  expect true_choices(0, :count(Span { start: 1, end: 6 }, :own_answer, [0, 1, 2, 3, 4])) == "B"
  expect true_choices(0, :count(Span { start: 0, end: 5 }, :vowel, [0, 1, 2, 3, 4])) == "C"
}

test "questions about one other question" {
  expect true_choices(0, :answer_to(2, [:e, :d, :a, :b, :c])) == "E"
  expect true_choices(0, :distance(4, [0, 1, 2, 3, 4])) == "D"
  expect true_choices(4, :distance(0, [0, 1, 2, 3, 4])) == "D"
}

test "some questions can have several true choices, or none" {
  expect true_choices(0, :pick(:own_answer, [1, 2, 3, 4, 6])) == "CE"
  expect true_choices(0, :frequency(1, [:a, :b, :c, :d, :e])) == "CE"
  expect true_choices(0, :frequency(4, [:a, :b, :c, :d, :e])) == ""
}

test "a list is consistent if it's complete and every chosen choice is true" {
  quiz = Quiz {
    questions: [:answer_to(1, [:b, :a, :c, :d, :e]), :answer_to(0, [:c, :a, :d, :e, :b])],
  }

  expect quiz.is_consistent(answers_of("AB"))
  expect not quiz.is_consistent(answers_of("BA"))
  expect not quiz.is_consistent(answers_of("A")) and not quiz.is_consistent(answers_of("ABA"))
}
