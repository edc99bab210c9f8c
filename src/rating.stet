// Rates a quiz from its questions and choices alone, whatever route its key takes.
import ./board { Board }
import ./deductions { available_steps }
import ./plain_deductions { after_plain_deductions }
import ./questions { Quiz }

pub type Level = easy | medium | hard

table level_for(stalls: Size) -> Level {
  0    => :easy
  1    => :medium
  else => :hard
}

// Returns none for a quiz that can't be finished without a guess.
pub fn rate(quiz: Quiz) -> Level? {
  spec first = after_plain_deductions(quiz, Board.blank(quiz.size()))
  spec second = after_plain_deductions(quiz, after_look_aheads(quiz, first))
  claim (result == :easy) == first.open_places().is_empty()
  claim if result == :medium { second.open_places().is_empty() }
  claim if result == :hard { not second.open_places().is_empty() }

  var board = after_plain_deductions(quiz, Board.blank(quiz.size())), stalls: Size = 0
  while not board.open_places().is_empty() {
    // The first two stalls, if there are that many, are at `first` and `second`.
    invariant if stalls == 0 { board == first } else { not first.open_places().is_empty() }
    invariant if stalls == 1 { board == second }
    invariant if stalls > 1 { not second.open_places().is_empty() }

    unstuck = after_look_aheads(quiz, board)
    if unstuck == board { return none }
    board = after_plain_deductions(quiz, unstuck)
    stalls += 1
  }

  level_for(stalls)
}

// Makes all the look-aheads at once, so that none of them builds on another.
fn after_look_aheads(quiz: Quiz, stalled: Board) -> Board {
  var board = copy stalled
  for step in available_steps(quiz, stalled) {
    if step.is_look_ahead() { board.learn_all(step.findings) }
  }

  board
}
