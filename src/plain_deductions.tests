import random
import ./drafting { Style, draft, one_of }
import ./questions { Question }
import ./rating_model { plainly_deduced }

test "plain deductions cross out just what trying every list does, from any board" (
  seed: u64,
  answers: [Letter; 6],
  others: [Letters; 6],
) {
  set_time_limit(120s)
  var rng = random.new(seed), questions = List<Question>()
  while questions.size < answers.size {
    questions.push(
      draft(edit rng, one_of(edit rng, Style.all), questions.size, answers) else continue
    )
  }

  quiz = Quiz { questions }
  board = Board { possible: List.filled_by(6, at => others[at].union(Letters.only(answers[at]))) }
  expect after_plain_deductions(quiz, board).possible.map(left => left.list())
    == plainly_deduced(quiz, board.possible.map(left => left.list()))
}
