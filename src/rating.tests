import random
import ./drafting { Style, draft, one_of }
import ./letters { Letters }
import ./maker { QuizSize, make }
import ./questions { Question }
import ./rating_model { count_stalls, plainly_deduced }
import ./samples { small_quiz }

test "two questions that only name each other stall once" {
  expect after_plain_deductions(small_quiz(), Board.blank(3)).open_places() == [0, 1, 2]
  expect rate(small_quiz()) == :medium
}

test "a quiz whose key looks ahead is easy, if plain deductions would do" {
  puzzle = make(10, 7)
  expect puzzle.steps.any(step => step.is_look_ahead())
  expect rate(puzzle.quiz) == :easy
}

// The club found that three in four never need a look-ahead, and one in a hundred stalls twice.
test "the first 400 quizzes of ten questions are rated as the club found them" {
  set_time_limit(120s)
  ratings = List.filled_by(400, seed => rate(make(10, u64(seed)).quiz))
  expect Level.all.map(level => ratings.count(rating => rating == level)) == [300, 96, 4]
}

test "a rating agrees with the stalls that trying every list finds" {
  set_time_limit(120s)
  var seen = Set<Level>()
  for seed in 0..300 {
    quiz = make(5, u64(seed)).quiz
    seen.add(rate(quiz))
    expect rate(quiz) == match count_stalls(quiz) {
      0 => Level.easy
      1 => Level.medium
      else => Level.hard
    }
  }

  expect seen.size == 3
}

test "plain deductions cross out just what trying every list does, from any board" (
  seed: u64,
  answers: [Letter; 6],
  others: [Letters; 6],
) {
  set_time_limit(120s)
  var rng = random.new(seed), questions = List<Question>()
  while questions.size < answers.size {
    questions.push(
      draft(edit rng, one_of(edit rng, Style.all), questions.size, answers) else continue
    )
  }

  quiz = Quiz { questions }
  board = Board { possible: List.filled_by(6, at => others[at].union(Letters.only(answers[at]))) }
  expect after_plain_deductions(quiz, board).possible.map(left => left.list())
    == plainly_deduced(quiz, board.possible.map(left => left.list()))
}
