import ./questions { Question }
import ./samples { fact, letters_of }

// Returns what these choices of the fourth question of eight say.
fn said(question: Question, chosen: Str) -> Text {
  filler: Question = :distance(0, [0, 1, 2, 3, 4])
  statement(
    Quiz { questions: List.filled_by(8, place => if place == 3 { question } else { filler }) },
    3,
    letters_of(chosen),
  )
}

const later: [Place?; 5] = [6, 4, none, 5, 7]
const whole = Span { start: 0, end: 8 }

test "searches" {
  expect said(:locate(:last, :letter(:b), later), "A") == "the last B is Q7"
  expect said(:locate(:next, :vowel, later), "C") == "there is no vowel after Q4"
  expect said(:locate(:first, :letter(:b), later), "ABC")
    == "the first B is Q5 or Q7, or there is none"
  expect said(:locate(:next, :own_answer, later), "AC")
    == "the first A after Q4 is Q7 or there is no C after Q4"
}

test "counts" {
  expect said(:count(whole, :vowel, [0, 1, 2, 3, 4]), "B") == "exactly 1 answer is a vowel"
  expect said(:count(whole, :own_answer, [3, 1, 2, 5, 4]), "A") == "exactly 3 answers are A"
  expect said(:count(Span { start: 1, end: 5 }, :letter(:c), [0, 1, 2, 3, 4]), "A")
    == "none of Q2–Q5 is C"
  expect said(:count(whole, :letter(:c), [4, 1, 2, 3, 0]), "AE") == "exactly 0 or 4 answers are C"
  expect said(:frequency(0, [:e, :d, :c, :b, :a]), "B") == "no answer is D"
}

test "statements about single questions" {
  expect said(:pick(:letter(:e), [0, 1, 2, 4, 5]), "AD") == "Q1 or Q5 is E"
  expect said(:answer_to(6, [:e, :d, :c, :b, :a]), "AB") == "Q7 is D or E"
  expect said(:distance(6, [1, 2, 0, 3, 4]), "AB") == "Q7 is 1 letter from A or 2 letters from B"
}

test "facts with the same letters share a clause" {
  facts = [fact(8, "B"), fact(6, "BCD")] + [5, 0, 1, 2, 3].map(place => fact(Place(place), "ACDE"))
  expect fact_clauses(facts) == ["Q9 is B", "Q7 is not a vowel", "Q1–Q4 and Q6 are not B"]
}
