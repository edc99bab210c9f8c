import ./letters { Letter }
import ./maker { make }
import ./rating_model { count_stalls, looked_ahead }
import ./samples { answers_of, small_quiz }

test "two questions that only name each other stall once" {
  expect after_plain_deductions(small_quiz(), Board.blank(3)).open_places() == [0, 1, 2]
  expect rate(small_quiz()) == :medium
}

test "a quiz that needs a guess has no rating" {
  in_order = [Letter.a, :b, :c, :d, :e]
  expect rate(Quiz { questions: [:answer_to(1, in_order), :answer_to(0, in_order)] }) is none
}

test "a quiz whose key looks ahead is easy, if plain deductions would do" {
  puzzle = make(10, 7)
  expect puzzle.steps.any(step => step.is_look_ahead())
  expect rate(puzzle.quiz) == :easy
}

// README.md gives these as quizzes that stall a sharper solver only once.
test "a count, or a choice with one letter left, starts no look-ahead, so these stay hard" {
  set_time_limit(120s)
  (seed, answers) = each((1270, "EEAEEDAABC"), (513, "ECBDBEBDBA"))
  puzzle = make(10, u64(seed), :hard)
  expect puzzle.answers == answers_of(answers) and rate(puzzle.quiz) == :hard
}

// The club found that three in four never need a look-ahead, and one in a hundred stalls twice.
test "the first 400 quizzes of ten questions are rated as the club found them" {
  set_time_limit(120s)
  ratings = List.filled_by(400, seed => rate(make(10, u64(seed)).quiz))
  expect Level.all.map(level => ratings.count(rating => rating == level)) == [300, 96, 4]
}

test "a rating agrees with the stalls that trying every list finds" {
  set_time_limit(120s)
  var seen = Set<Level?>()
  for seed in 0..300 {
    quiz = make(5, u64(seed)).quiz
    seen.add(rate(quiz))
    expect rate(quiz) == match count_stalls(quiz) {
      0 => Level.easy
      1 => Level.medium
      else => Level.hard
    }
  }

  expect seen.size == 3
}

test "at each stall, the look-aheads cross out just what trying every list does" (seed: u64) {
  set_time_limit(120s)
  quiz = make(6, seed, :hard).quiz
  var board = after_plain_deductions(quiz, Board.blank(6))
  while not board.open_places().is_empty() {
    unstuck = after_look_aheads(quiz, board)
    expect unstuck.possible.map(left => left.list())
      == looked_ahead(quiz, board.possible.map(left => left.list()))
    board = after_plain_deductions(quiz, unstuck)
  }
}
