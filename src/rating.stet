// Rates a quiz from its questions and choices alone, whatever route its key takes.
import ./board { Board }
import ./deductions { available_steps }
import ./letters { Letter }
import ./questions { Place, Quiz }
import ./reasoning { is_false }
import ./steps { Choice }

pub type Level = easy | medium | hard

// A quiz is easy with no stall, medium with one, and hard with two or more.
pub fn rate(quiz: Quiz) -> Level {
  first = after_plain_deductions(quiz, Board.blank(quiz.size()))
  if first.open_places().is_empty() { return :easy }

  second = after_plain_deductions(quiz, after_look_aheads(quiz, first))
  if second.open_places().is_empty() { :medium } else { :hard }
}

// Makes plain deductions until none is left. The solver knows only the kinds that a key has words
// for, so this tries every letter against every question.
fn after_plain_deductions(quiz: Quiz, start: Board) -> Board {
  var board = copy start
  loop {
    before = copy board
    for place in 0..quiz.size() {
      for letter in Letter.all {
        choice = Choice { place, letter }
        if board.possible[place].has(letter) and is_plainly_wrong(quiz, board, choice) {
          board.learn(choice.fact().negation())
        }
      }
    }

    if board == before { return board }
  }
}

// Reports whether there's a question that no list on the board gets right, if it has `choice`.
fn is_plainly_wrong(quiz: Quiz, board: Board, choice: Choice) -> Bool {
  var supposed = copy board
  supposed.learn(choice.fact())
  any place in 0..quiz.size() {
    Letter.all.all(letter => is_false(quiz, supposed, Choice { place, letter }))
  }
}

// Makes all the look-aheads at once, so that none of them builds on another.
fn after_look_aheads(quiz: Quiz, stalled: Board) -> Board {
  var board = copy stalled
  for step in available_steps(quiz, stalled) {
    if step.is_look_ahead() { board.learn_all(step.findings) }
  }

  board
}
