// Puts the look-aheads last in each section of the key. This comes before the last
// `puzzles.certify`, so that the order it checks is the key's.
import ./board { Board }
import ./puzzles { Puzzle }
import ./stages { stages }
import ./steps { Step }

// Returns the puzzle's steps, reordered within each stage.
pub fn in_key_order(solved: Puzzle) -> List<Step> {
  var ordered = List<Step>(), known = Board.blank(solved.quiz.size())
  for stage in stages(solved) {
    // The answer may now come before the last look-aheads, which still belong to its stage.
    for at, step in plain_first(solved.steps[stage.start..stage.end], known) {
      ordered.push(Step { ..step, continues_stage: at > 0 })
    }

    known = stage.board
  }

  ordered
}

// Puts each look-ahead as late as it can go. Nothing may be used before it's established, so one
// that a plain step rests on stays ahead of that step.
fn plain_first(steps: [Step], known: Board) -> List<Step> {
  look_aheads = steps.filter(step => step.is_look_ahead())
  var ordered = List<Step>(), board = copy known, placed: Size = 0
  for step in steps.filter(step => not step.is_look_ahead()) {
    while not step.givens().all(given => board.knows(given)) {
      board.learn_all(look_aheads[placed].findings)
      ordered.push(look_aheads[placed])
      placed += 1
    }

    board.learn_all(step.findings)
    ordered.push(step)
  }

  ordered + look_aheads[placed..]
}
