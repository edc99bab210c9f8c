// Puts the look-aheads last in each section of the key. It only moves steps, and rewrites none.
import ./board { Board }
import ./stages { Stage }
import ./steps { Step, has_no_look_ahead }

pub fn look_aheads_last(quiz_size: Size, steps: [Step], parts: [Stage]) -> List<Step> {
  claim if has_no_look_ahead(steps) { has_no_look_ahead(result) }

  var ordered = List<Step>(), known = Board.blank(quiz_size)
  for stage in parts {
    invariant if has_no_look_ahead(steps) { has_no_look_ahead(ordered) }

    // The answer may now come before the last look-aheads, which still belong to its stage.
    for at, step in plain_first(steps[stage.start..stage.end], known) {
      ordered.push(Step { ..step, continues_stage: at > 0 })
    }

    known = stage.board
  }

  ordered
}

// Puts each look-ahead as late as it can go. Nothing may be used before it's established, so one
// that a plain step rests on stays ahead of that step.
fn plain_first(steps: [Step], known: Board) -> List<Step> {
  // No step is added, dropped or changed, and each kind keeps its order.
  claim plain_among(result) == plain_among(steps)
  claim look_aheads_among(result) == look_aheads_among(steps)
  claim if has_no_look_ahead(steps) { has_no_look_ahead(result) }

  plain = steps.filter(step => not step.is_look_ahead())
  look_aheads = steps.filter(step => step.is_look_ahead())
  var ordered = List<Step>(), board = copy known, placed: Size = 0
  for at, step in plain {
    invariant placed <= look_aheads.size
    invariant plain_among(ordered) == plain[..at]
    invariant look_aheads_among(ordered) == look_aheads[..placed]

    while not step.givens().all(given => board.knows(given)) {
      invariant placed <= look_aheads.size
      invariant plain_among(ordered) == plain[..at]
      invariant look_aheads_among(ordered) == look_aheads[..placed]

      board.learn_all(look_aheads[placed].findings)
      ordered.push(look_aheads[placed])
      placed += 1
    }

    board.learn_all(step.findings)
    ordered.push(step)
  }

  ordered + look_aheads[placed..]
}

spec fn plain_among(steps: [Step]) -> [Step] {
  steps.filter(step => step.argument is not :backfires(_, _, _))
}

spec fn look_aheads_among(steps: [Step]) -> [Step] {
  steps.filter(step => step.argument is :backfires(_, _, _))
}
