// For claims only: what a key has shown by the end of its first `count` steps.
import ./board { Board, Fact, crosses_out }
import ./letters { Letter }
import ./questions { Place }
import ./steps { Step }

pub spec fn is_crossed_out(place: Place, letter: Letter, steps: [Step], count: Int) -> Bool {
  any at in 0..min(count, steps.size) { crosses_out(steps[at].findings, place, letter) }
}

// Each letter that `fact` leaves out has been crossed out by one of the first `count` steps.
pub spec fn is_established(fact: Fact, steps: [Step], count: Int) -> Bool {
  every letter: Letter {
    fact.letters.has(letter) or is_crossed_out(fact.place, letter, steps, count)
  }
}

// The board lacks just the choices that the first `count` steps cross out.
pub spec fn is_left_by(board: Board, steps: [Step], count: Int) -> Bool {
  every place, left in board.possible {
    every letter: Letter {
      left.has(letter) == not is_crossed_out(place, letter, steps, count)
    }
  }
}

// The first `count` steps of each list cross out the same choices, in whatever order.
pub spec fn cross_out_the_same(steps: [Step], others: [Step], count: Int) -> Bool {
  count <= steps.size and count <= others.size and every place: Place {
    every letter: Letter {
      is_crossed_out(place, letter, steps, count) == is_crossed_out(place, letter, others, count)
    }
  }
}
