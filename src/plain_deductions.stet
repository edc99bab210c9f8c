// Finds all that follows from reading one question at a time. The solver finds less, since it knows
// only the kinds of deduction that a key has words for.
import ./board { Board }
import ./conditions { Condition, conditions_of }
import ./letters { Letter, Letters }
import ./questions { Place, Quiz }
import ./steps { Choice }

// Makes plain deductions until none is left.
pub fn after_plain_deductions(quiz: Quiz, start: Board) -> Board {
  var board = copy start
  loop {
    before = copy board
    for source in 0..quiz.size() { board = after_reading(quiz, board, source) }
    if board == before { return board }
  }
}

// Keeps the letters that are in some list on the board that gets the question at `source` right.
fn after_reading(quiz: Quiz, board: Board, source: Place) -> Board {
  var possible = List.filled(quiz.size(), Letters.empty())
  for letter in Letter.all {
    supposed = if_right(quiz, board, Choice { place: source, letter }) else continue
    for place, left in supposed.possible { possible[place] = possible[place].union(left) }
  }

  Board { possible }
}

// Returns what's left of the board if `choice` is right, or none if it can't be.
fn if_right(quiz: Quiz, board: Board, choice: Choice) -> Board? {
  if not board.possible[choice.place].has(choice.letter) { return none }
  var supposed = copy board
  supposed.learn(choice.fact())

  // No two of a choice's conditions count the same question, so each can be met by itself.
  for condition in conditions_of(quiz, choice.place, choice.letter) {
    if supposed.breaks(condition) { return none }
    take_up_slack(edit supposed, condition)
  }

  supposed
}

// If a count has been reached, no other question can add to it. If it needs every question that's
// left, they all have to. Otherwise any one of them could go either way.
fn take_up_slack(edit board: Board, condition: Condition) {
  needed = if board.fewest(condition) == condition.count {
    condition.letters.complement()
  } else if board.most(condition) == condition.count {
    condition.letters
  } else {
    return
  }

  for edit left in board.possible[condition.span.start..condition.span.end] {
    if left.overlaps(needed) { left = left.intersection(needed) }
  }
}
