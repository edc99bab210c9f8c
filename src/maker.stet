// Makes a puzzle: hides a list of answers, drafts questions around it, and alters them until a
// chain of deductions runs from a foothold to the last answer.
import random { Rng }
import ./drafting { Style, draft, one_of }
import ./key_making { puzzle_with_key }
import ./letters { Letter }
import ./puzzles { Puzzle }
import ./questions { Place, Question, Quiz }
import ./rating { Level, rate }
import ./restating { has_current_candidates, looks_ahead_only_to_open_choices }
import ./solver { Attempt, LookAheadPolicy, solve }
import ./steps { has_no_look_ahead }
import ./wording { prompt }

// With fewer questions there aren't five to choose among, and more don't fit on one sheet.
pub type QuizSize = Int where 5 <= it <= 30

// A quiz is thrown away after this many alterations in a row that bring no new answer.
const patience = 400

// A quiz in the making. Whatever is altered, the hidden answers stay its only true choices.
type Draft { answers: List<Letter>, questions: List<Question>, styles: List<Style> }

fn Draft.quiz(self) -> Quiz { Quiz { questions: @questions } }

table look_ahead_policy(level: Level?) -> LookAheadPolicy {
  some(:easy)         => :nowhere
  some(:medium)       => :after_first_answer
  some(:hard) or none => :anywhere
}

// These are further apart than any two sizes, so each size and level has a stream to itself.
table first_stream(level: Level?) -> Int {
  none          => 0
  some(:easy)   => 100
  some(:medium) => 200
  some(:hard)   => 300
}

// The same size, seed and level always give the same puzzle.
pub fn make(size: QuizSize, seed: u64, level: Level? = none) -> Puzzle {
  claim result.quiz.size() == size

  // No letter is the answer to more than two fifths of the questions.
  claim every letter: Letter {
    5 * result.answers.count(answer => answer == letter) <= 2 * size
  }

  // A quiz is as hard as its label says, and an easy one's key never looks ahead.
  claim level is none or rate(result.quiz) == level
  claim if level == :easy { has_no_look_ahead(result.steps) }

  // The key never goes back on its word.
  claim has_current_candidates(result.steps)
  claim looks_ahead_only_to_open_choices(result.steps)

  // Two short quizzes can draw the same answers by chance, and then one's key would give away the
  // other. So a level avoids the answers of those before it, and of the quiz without a level.
  var puzzle = search(size, seed, none, []), taken = List<List<Letter>>()
  wanted = level else return puzzle
  for next in Level.all[..Int(wanted) + 1] {
    taken.push(puzzle.answers)
    puzzle = search(size, seed, next, taken)
  }

  puzzle
}

// Tries one list of answers after another, apart from those that are `taken`.
fn search(size: QuizSize, seed: u64, level: Level?, taken: [List<Letter>]) -> Puzzle {
  claim level is none or rate(result.quiz) == level
  claim if level == :easy { has_no_look_ahead(result.steps) }
  claim has_current_candidates(result.steps)
  claim looks_ahead_only_to_open_choices(result.steps)
  claim not taken.has(result.answers)

  // With one stream for a seed, one quiz would give away the start of another.
  var rng = random.stream(seed, first_stream(level) + size)
  loop {
    answers = List.filled_by(size, _ => one_of(edit rng, Letter.all))
    if is_lopsided(answers) or taken.has(answers) { continue }
    var start = first_draft(edit rng, answers) else continue
    if level is some(wanted) { start = steer(edit rng, start, wanted) else continue }
    (quiz, attempt) = improve(edit rng, start, level) else continue
    return puzzle_with_key(quiz, answers, attempt.steps)
  }
}

// A quiz whose answers are mostly one letter is dull, and rewards guessing.
fn is_lopsided(answers: [Letter]) -> Bool {
  Letter.all.any(letter => 5 * answers.count(answer => answer == letter) > 2 * answers.size)
}

fn first_draft(edit rng: Rng, answers: [Letter]) -> Draft? {
  var written = Draft { answers, questions: [], styles: [] }
  for place in 0..answers.size {
    (style, question) = try written.fresh_question(edit rng, place)
    written.questions.push(question)
    written.styles.push(style)
  }

  written
}

// Returns a question for `place` that no other question asks, in a style that isn't overused.
fn Draft.fresh_question(self, edit rng: Rng, place: Place) -> (Style, Question)? {
  size = @answers.size
  var asked = List<Text>(), used = List<Style>()
  for other, question in @questions {
    if other == place { continue }
    asked.push(prompt(question, other, size))
    used.push(@styles[other])
  }

  styles = Style.all.filter(style => used.count(other => other == style) < max_per_style(size))
  for _ in 0..100 {
    style = one_of(edit rng, styles)
    question = draft(edit rng, style, place, @answers) else continue
    if not asked.has(prompt(question, place, size)) { return (style, question) }
  }

  none
}

fn max_per_style(size: Size) -> Int { 1 + size.ceil_div(10) }

// Returns the draft with a fresh question at `place`.
fn Draft.altered(self, edit rng: Rng, place: Place) -> Draft? {
  (style, question) = try @fresh_question(edit rng, place)
  var next = copy self
  next.questions[place] = question
  next.styles[place] = style
  next
}

// Alters any question until the quiz has this rating, and keeps each change that doesn't take it
// further away. It leaves the key to `improve`, since solving takes much longer than rating.
fn steer(edit rng: Rng, take start: Draft, level: Level) -> Draft? {
  claim if result is some(steered) { rate(steered.quiz()) == level }

  var current = start, gap = distance(current.quiz(), level)
  for _ in 0..patience {
    if gap == 0 { return current }

    place = rng.below(current.questions.size)
    next = current.altered(edit rng, place) else continue
    next_gap = distance(next.quiz(), level)
    if next_gap > gap { continue }

    current = next
    gap = next_gap
  }

  none
}

// Counts the levels from a quiz's rating to `level`. A quiz that needs a guess is furthest of all.
fn distance(quiz: Quiz, level: Level) -> Int {
  rating = rate(quiz) else return Level.all.size
  (Int(rating) - Int(level)).abs()
}

// Alters one question at a time, and keeps each change that doesn't set the solver back or take the
// quiz off its level. Returns none for a quiz that stays stuck, such as one that has no opening
// deduction.
fn improve(edit rng: Rng, take start: Draft, level: Level? = none) -> (Quiz, Attempt)? {
  claim if result is some((quiz, attempt)) {
    (level is none or rate((old start).quiz()) != level or rate(quiz) == level)
      and (level != :easy or has_no_look_ahead(attempt.steps))
  }

  policy = look_ahead_policy(level)
  var current = start, idle = 0
  var best = solve(current.quiz(), policy)
  while idle < patience {
    open = best.board.open_places()
    if open.is_empty() { return (current.quiz(), best) }

    idle += 1
    place = one_of(edit rng, open)
    next = current.altered(edit rng, place) else continue
    quiz = next.quiz()
    if level is not none and rate(quiz) != level { continue }
    attempt = solve(quiz, policy)
    if progress(attempt) < progress(best) { continue }

    if attempt.board.open_places().size < open.size { idle = 0 }
    current = next
    best = attempt
  }

  none
}

fn progress(attempt: Attempt) -> (Int, Int) {
  (-attempt.board.open_places().size, attempt.near_miss)
}
