// Puts the look-aheads last in each section of the key. It only moves steps, and rewrites none.
import ./board { Board }
import ./progress { cross_out_the_same }
import ./stages { Stage, are_in_order, keeps_stages }
import ./steps { Step, has_no_look_ahead }

pub fn look_aheads_last(quiz_size: Size, steps: [Step], stages: [Stage]) -> List<Step> {
  proved require are_in_order(stages)
  claim keeps_stages(result, steps, stages)
  claim if has_no_look_ahead(steps) { has_no_look_ahead(result) }

  var ordered = List<Step>(), known = Board.blank(quiz_size)
  for at, stage in stages {
    invariant ordered.size == if at == 0 { 0 } else { stages[at - 1].end }

    // The stages so far, together and one by one, cross out what they did before any step moved.
    invariant cross_out_the_same(ordered, steps, ordered.size)
    invariant keeps_stages(ordered, steps, stages[..at])

    moved = plain_first(steps[stage.start..stage.end], known)
    proof moving_within_a_stage(ordered, moved, steps, stages[..at])
    ordered += moved
    known = stage.board
  }

  ordered
}

// Puts each look-ahead as late as it can go. Nothing may be used before it's established, so one
// that a plain step rests on stays ahead of that step.
fn plain_first(steps: [Step], known: Board) -> List<Step> {
  // No step is added, dropped or changed, and each kind keeps its order.
  claim plain_among(result) == plain_among(steps)
  claim look_aheads_among(result) == look_aheads_among(steps)
  claim has_same_steps(result, steps)
  claim if has_no_look_ahead(steps) { has_no_look_ahead(result) }

  plain = steps.filter(step => not step.is_look_ahead())
  look_aheads = steps.filter(step => step.is_look_ahead())
  prove plain.size + look_aheads.size == steps.size
  var ordered = List<Step>(), board = copy known, placed: Size = 0
  for at, step in plain {
    invariant placed <= look_aheads.size and ordered.size == at + placed
    invariant plain_among(ordered) == plain[..at]
    invariant look_aheads_among(ordered) == look_aheads[..placed]

    while not step.givens().all(given => board.knows(given)) {
      invariant placed <= look_aheads.size and ordered.size == at + placed
      invariant plain_among(ordered) == plain[..at]
      invariant look_aheads_among(ordered) == look_aheads[..placed]

      board.learn_all(look_aheads[placed].findings)
      ordered.push(look_aheads[placed])
      placed += 1
    }

    board.learn_all(step.findings)
    ordered.push(step)
  }

  ordered + look_aheads[placed..]
}

spec fn plain_among(steps: [Step]) -> [Step] {
  steps.filter(step => step.argument is not :look_ahead(_, _, _))
}

spec fn look_aheads_among(steps: [Step]) -> [Step] {
  steps.filter(step => step.argument is :look_ahead(_, _, _))
}

spec fn has_same_steps(moved: [Step], steps: [Step]) -> Bool {
  moved.size == steps.size
    and (every step in moved { steps.has(step) })
    and every step in steps { moved.has(step) }
}

// Moving the next stage's steps changes nothing that's known by its end, or by an earlier one's.
proof fn moving_within_a_stage(ordered: [Step], moved: [Step], steps: [Step], earlier: [Stage]) {
  require ordered.size + moved.size <= steps.size
  require has_same_steps(moved, steps[ordered.size..ordered.size + moved.size])
  require cross_out_the_same(ordered, steps, ordered.size) and keeps_stages(ordered, steps, earlier)
  claim cross_out_the_same(ordered + moved, steps, ordered.size + moved.size)
  claim keeps_stages(ordered + moved, steps, earlier)
}
