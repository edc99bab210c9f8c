const places: [Place?; 5] = [4, 5, none, 6, 7]
const numbers: [Size; 5] = [3, 0, 1, 2, 4]
const in_order: [Letter; 5] = [:a, :b, :c, :d, :e]

// Words the fourth question of eight.
fn asked(question: Question) -> Text { prompt(question, 3, 8) }

test "each kind of question has its words" {
  expect asked(:locate(:first, :letter(:b), places)) == "Which is the first question answered B?"
  expect asked(:locate(:last, :vowel, places))
    == "Which is the last question answered with a vowel?"
  expect asked(:count(Span { start: 0, end: 8 }, :letter(:c), numbers))
    == "How many questions are answered C?"
  expect asked(:count(Span { start: 2, end: 7 }, :vowel, numbers))
    == "How many of questions 3 to 7 are answered with a vowel?"
  expect asked(:pick(:own_answer, numbers))
    == "Which of these questions has the same answer as this one?"
  expect asked(:answer_to(6, in_order)) == "What is the answer to question 7?"
  expect asked(:distance(0, numbers))
    == "How many letters is this answer from the answer to question 1?"
  expect asked(:frequency(0, in_order)) == "Which letter is never the answer?"
  expect asked(:frequency(2, in_order)) == "Which letter is the answer exactly twice?"
}

test "a question says so when it counts itself" {
  expect asked(:count(Span { start: 0, end: 8 }, :own_answer, numbers))
    == "How many questions have the same answer as this one? (This one counts.)"
  expect asked(:locate(:next, :own_answer, places))
    == "Which is the nearest later question with the same answer as this one?"
}

test "choices name questions from 1" {
  labels = Letter.all.map(letter => choice_label(:locate(:first, :vowel, places), letter))
  expect labels == ["Q5", "Q6", "none", "Q7", "Q8"]
}
