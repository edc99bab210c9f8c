// Makes a puzzle: hides a list of answers, drafts questions around it, and alters them until a
// chain of deductions runs from a foothold to the last answer.
import random { Rng }
import ./drafting { Style, draft, one_of }
import ./letters { Letter }
import ./merging { merge_rejections }
import ./puzzles { Puzzle, certify }
import ./questions { Place, Question, Quiz }
import ./solver { Attempt, solve }
import ./wording { prompt }

// With fewer questions there aren't five to choose among, and more don't fit on one sheet.
pub type QuizSize = Int where 5 <= it <= 30

// A quiz is thrown away after this many alterations in a row that bring no new answer.
const patience = 400

// A quiz in the making. Whatever is altered, the hidden answers stay its only true choices.
type Draft { answers: List<Letter>, questions: List<Question>, styles: List<Style> }

// The same size and seed always give the same puzzle.
pub fn make(size: QuizSize, seed: u64) -> Puzzle {
  claim result.quiz.size() == size

  // No letter is the answer to more than two fifths of the questions.
  claim every letter: Letter {
    5 * result.answers.count(answer => answer == letter) <= 2 * size
  }

  // With one stream for all sizes, a short quiz would give away the start of a longer one.
  var rng = random.stream(seed, size)
  loop {
    answers = List.filled_by(size, _ => one_of(edit rng, Letter.all))
    if is_lopsided(answers) { continue }
    first = first_draft(edit rng, answers) else continue
    (quiz, attempt) = improve(edit rng, first) else continue
    return certify(quiz, answers, merge_rejections(quiz, attempt.steps)) catch flaw {
      panic("the solver's work has a flaw: {flaw}")
    }
  }
}

// A quiz whose answers are mostly one letter is dull, and rewards guessing.
fn is_lopsided(answers: [Letter]) -> Bool {
  Letter.all.any(letter => 5 * answers.count(answer => answer == letter) > 2 * answers.size)
}

fn first_draft(edit rng: Rng, answers: [Letter]) -> Draft? {
  var written = Draft { answers, questions: [], styles: [] }
  for place in 0..answers.size {
    (style, question) = try written.fresh_question(edit rng, place)
    written.questions.push(question)
    written.styles.push(style)
  }

  written
}

// Returns a question for `place` that no other question asks, in a style that isn't overused.
fn Draft.fresh_question(self, edit rng: Rng, place: Place) -> (Style, Question)? {
  size = @answers.size
  var asked = List<Text>(), used = List<Style>()
  for other, question in @questions {
    if other == place { continue }
    asked.push(prompt(question, other, size))
    used.push(@styles[other])
  }

  styles = Style.all.filter(style => used.count(other => other == style) < max_per_style(size))
  for _ in 0..100 {
    style = one_of(edit rng, styles)
    question = draft(edit rng, style, place, @answers) else continue
    if not asked.has(prompt(question, place, size)) { return (style, question) }
  }

  none
}

fn max_per_style(size: Size) -> Int { 1 + size.ceil_div(10) }

// Alters one question at a time, and keeps each change that doesn't set the solver back. Returns
// none for a quiz that stays stuck, such as one that has no opening deduction.
fn improve(edit rng: Rng, take start: Draft) -> (Quiz, Attempt)? {
  var current = start, idle = 0
  var best = solve(Quiz { questions: current.questions })
  while idle < patience {
    open = best.board.open_places()
    if open.is_empty() { return (Quiz { questions: current.questions }, best) }

    idle += 1
    place = one_of(edit rng, open)
    (style, question) = current.fresh_question(edit rng, place) else continue
    var questions = copy current.questions
    questions[place] = question
    attempt = solve(Quiz { questions })
    if progress(attempt) < progress(best) { continue }

    if attempt.board.open_places().size < open.size { idle = 0 }
    current.questions = questions
    current.styles[place] = style
    best = attempt
  }

  none
}

fn progress(attempt: Attempt) -> (Int, Int) {
  (-attempt.board.open_places().size, attempt.near_miss)
}
