import ./merging { merge_rejections }
import ./puzzles { certify }
import ./rating_model { count_stalls }
import ./samples { answers_of }

// The limits in these tests are from README.md and NOTES.md, and not the code's constants, which
// could drift.
const most_deductions_per_answer = 6

table most_of_a_kind(size: QuizSize) -> Int {
  5..=10  => 2
  11..=20 => 3
  else    => 4
}

// Tells a question's kind from the question, and not from the style that the maker noted for it.
fn kind_of(question: Question, quiz_size: Size) -> Style {
  match question {
    :locate(:first | :last, :letter(_), _) => :first_or_last_letter
    :locate(:next | :previous, :letter(_), _) => :nearest_letter
    :locate(_, :vowel, _) => :find_vowel
    :locate(_, :own_answer, _) => :find_match
    :count(span, :letter(_), _) => if span.size() == quiz_size {
      :count_letter
    } else {
      :count_in_part
    }
    :count(_, :vowel, _) => :count_vowels
    :count(_, :own_answer, _) => :count_matches
    :pick(:letter(_) | :vowel, _) => :pick_letter
    :pick(:own_answer, _) => :pick_match
    :answer_to(_, _) => :answer_to
    :distance(_, _) => :distance
    :frequency(_, _) => :frequency
  }
}

fn most_alike(quiz: Quiz) -> Int {
  kinds = quiz.questions.map(question => kind_of(question, quiz.size()))
  Style.all.map(kind => kinds.count(other => other == kind)).max() else panic("there are no kinds")
}

// Returns the most deductions that any one section has. A merged step has one for each choice.
fn longest_wait(puzzle: Puzzle) -> Int {
  waits = puzzle.stages.map(
    stage => puzzle.steps[stage.start..stage.end].sum(
      step => if step.argument is :rejection(choices, _) { choices.letters.size() } else { 1 }
    )
  )

  waits.max() else panic("there are no stages")
}

// Returns a puzzle that was made at `level`, with its steps still as the solver found them.
pub fn as_solved(made: Puzzle, level: Level? = none) -> Puzzle {
  found = solve(made.quiz, look_ahead_policy(level)).steps
  certify(made.quiz, made.answers, merge_rejections(made.quiz, found))
}

fn expect_within_limits(puzzle: Puzzle, size: QuizSize) {
  expect puzzle.answers.size == size
  for _, alike in puzzle.answers.group_by(answer => answer) { expect 100 * alike.size <= 40 * size }

  var prompts = Set<Text>()
  for place, question in puzzle.quiz.questions { prompts.add(prompt(question, place, size)) }
  expect prompts.size == size
  expect most_alike(puzzle.quiz) <= most_of_a_kind(size)

  expect longest_wait(puzzle) <= most_deductions_per_answer
}

test "any size and seed give a varied puzzle that never takes long to yield its next answer" (
  size: QuizSize,
  seed: u64,
) {
  set_time_limit(120s)
  expect_within_limits(make(size, seed), size)
}

test "any level gives a puzzle with that rating, a key to suit it, and the same limits" (
  size: QuizSize,
  seed: u64,
  level: Level,
) {
  set_time_limit(120s)
  puzzle = make(size, seed, level)
  expect rate(puzzle.quiz) == level
  expect_within_limits(puzzle, size)

  plain_steps = match level {
    :easy => puzzle.steps.size
    :medium => puzzle.stages[0].end
    :hard => 0
  }

  expect not puzzle.steps[..plain_steps].any(step => step.is_look_ahead())
}

test "trying every list finds no stall in an easy quiz, one in a medium one, and more in a hard one" {
  set_time_limit(120s)
  size = QuizSize(each(5, 6))
  for seed in 0..15 {
    expect count_stalls(make(size, u64(seed), :easy).quiz) == 0
    expect count_stalls(make(size, u64(seed), :medium).quiz) == 1
    expect count_stalls(make(size, u64(seed), :hard).quiz) >= 2
  }
}

test "one kind of question appears as often as its limit allows, and no more" {
  set_time_limit(120s)
  size = QuizSize(each(5, 10, 11, 20, 21, 30))
  expect List.filled_by(5, seed => most_alike(make(size, u64(seed)).quiz)).max()
    == most_of_a_kind(size)
}

test "steps that are left over from one answer don't lengthen the next" {
  expect longest_wait(make(14, 3918150385486961995)) <= most_deductions_per_answer
}

test "trying every list of answers finds just the hidden one" {
  size = QuizSize(each(5, 6))
  puzzle = make(size, u64(each(0..10)))
  var solutions = List<List<Letter>>()
  for number in 0..5.pow(size) {
    answers = List.filled_by(size, place => Letter.all[number / 5.pow(place) % 5])
    if puzzle.quiz.is_consistent(answers) { solutions.push(answers) }
  }

  expect solutions == [puzzle.answers]
}

test "a seed repeats its puzzle, and another seed doesn't" {
  expect make(10, 7).quiz == make(10, 7).quiz
  expect make(10, 7).quiz != make(10, 8).quiz
}

test "two sizes of one seed have unrelated answers" {
  seed = u64(each(0..5))
  expect make(10, seed).answers != make(15, seed).answers[..10]
}

test "the levels of one seed have unrelated answers" {
  set_time_limit(120s)
  levels: List<Level?> = [none, :easy, :medium, :hard]
  var matches = 0, compared = 0
  for seed in 0..25 {
    lists = levels.map(level => make(10, u64(seed), level).answers)
    for at, list in lists {
      for other in lists[..at] {
        for place, answer in list {
          compared += 1
          if other[place] == answer { matches += 1 }
        }
      }
    }
  }

  // By chance one in five would match, give or take 1%. One pair alike would make it one in three.
  expect 17 <= 100 * matches / compared <= 23
}

// Left to chance, each of these seeds has a different pair of levels with the same answers.
test "no two levels of one seed have the same answers, even in the shortest quiz" {
  seed = u64(each(601, 1683, 883, 612, 1070, 1259))
  levels: List<Level?> = [none, :easy, :medium, :hard]
  expect Set.of(levels.map(level => search(5, seed, level, []).answers)).size == 3
  expect Set.of(levels.map(level => make(5, seed, level).answers)).size == 4
}

test "a quiz with no opening deduction is altered until it has one" {
  in_order = [Letter.a, :b, :c, :d, :e]
  questions = List.filled_by(5, place => Question.answer_to((place + 1) % 5, in_order))
  expect solve(Quiz { questions }).near_miss == 0

  answers = answers_of("CCCCC")
  var rng = random.new(1)
  (quiz, attempt) = improve(edit rng, Draft {
    answers,
    questions,
    styles: List.filled(5, Style.answer_to),
  }) else panic("it was thrown away")

  expect certify(quiz, answers, attempt.steps).steps[0].givens().is_empty()
}
