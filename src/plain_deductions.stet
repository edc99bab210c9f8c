// Finds all that follows from reading one question at a time. The solver finds less, since it knows
// only the kinds of deduction that a key has words for.
part plain_proofs, plain_proof_lists

import ./board { Board }
import ./conditions { Condition, conditions_of }
import ./letters { Letter, Letters }
import ./questions { Place, Quiz }
import ./steps { Choice }

// Some list on the board has `letter` at `place`, and gets the question at `source` right.
spec fn is_supported(quiz: Quiz, board: Board, source: Int, place: Int, letter: Letter) -> Bool {
  any answers: List<Letter> {
    board.allows(answers)
      and 0 <= source < quiz.size()
      and quiz.is_right_at(source, answers)
      and answers.get(place) == letter
  }
}

// Reading the question at `source` would cross nothing off the board.
spec fn tells_nothing(quiz: Quiz, board: Board, source: Int) -> Bool {
  is_all_supported(quiz, board, source, board)
}

spec fn is_all_supported(quiz: Quiz, board: Board, source: Int, kept: Board) -> Bool {
  every place, left in kept.possible {
    every letter: Letter {
      if left.has(letter) { is_supported(quiz, board, source, place, letter) }
    }
  }
}

// No plain deduction is left.
spec fn is_closed(quiz: Quiz, board: Board) -> Bool {
  every source in 0..quiz.size() { tells_nothing(quiz, board, source) }
}

// Makes plain deductions until none is left.
pub fn after_plain_deductions(quiz: Quiz, start: Board) -> Board {
  require start.size() == quiz.size()
  claim result.is_within(start) and is_closed(quiz, result)

  // It crosses out no more than it has to, so the order of the deductions makes no difference.
  claim every other: Board {
    if other.is_within(start) and is_closed(quiz, other) { other.is_within(result) }
  }

  var board = copy start
  loop {
    before = copy board
    for source in 0..quiz.size() {
      invariant board.is_within(before) and keeps_closed(quiz, start, board)
      invariant if board == before and none_is_empty(before.possible) {
        every read_already in 0..source { tells_nothing(quiz, before, read_already) }
      }

      // Reading a question that has no letter left empties the whole board.
      invariant every place in 0..source {
        if before.possible[place].is_empty() {
          every left in board.possible { left.is_empty() }
        }
      }

      spec last = board
      board = after_reading(quiz, board, source)
      prove every other: Board {
        if other.is_within(last) and is_closed(quiz, other) { other.is_within(board) }
      } by {
        stays_within(quiz, other, last, board, source)
      }
    }

    if board == before { return board }
  }
}

// Keeps the letters that are in some list on the board that gets the question at `source` right.
fn after_reading(quiz: Quiz, board: Board, source: Place) -> Board {
  require board.size() == quiz.size() and source < quiz.size()
  claim result.is_within(board)
  claim every answers: List<Letter> {
    if board.allows(answers) and quiz.is_right_at(source, answers) { result.allows(answers) }
  }

  claim if none_is_empty(board.possible) { is_all_supported(quiz, board, source, result) }
  claim if board.possible[source].is_empty() {
    every left in result.possible { left.is_empty() }
  }

  var possible = List.filled(quiz.size(), Letters.empty())
  for letter in Letter.all {
    supposed = if_right(quiz, board, Choice { place: source, letter }) else continue
    for place, left in supposed.possible { possible[place] = possible[place].union(left) }
  }

  Board { possible }
}

// Returns what's left of the board if `choice` is right, or none if it can't be.
fn if_right(quiz: Quiz, board: Board, choice: Choice) -> Board? {
  require board.size() == quiz.size() and choice.place < quiz.size()
  claim if result is some(left) { left.is_within(board) }
  claim if none_is_empty(board.possible) and result is some(left) {
    is_all_supported(quiz, board, choice.place, left)
  }

  claim every answers: List<Letter> {
    if board.allows(answers)
        and quiz.is_right_at(choice.place, answers)
        and choice.fact().holds(answers) {
      result is some(left) and left.allows(answers)
    }
  }

  if not board.possible[choice.place].has(choice.letter) { return none }
  var supposed = copy board
  supposed.learn(choice.fact())

  conditions = conditions_of(quiz, choice.place, choice.letter)
  spec start = supposed

  // No two of a choice's conditions count the same question, so each can be met by itself.
  prove are_apart(conditions)
  for at, condition in conditions {
    invariant every place in 0..start.size() {
      supposed.possible[place] == start.possible[place]
        or any done in conditions[..at] { done.span.has(place) }
    }

    invariant if none_is_empty(start.possible) {
      every done in conditions[..at] { leaves_room(supposed, start, done) }
    }

    if supposed.breaks(condition) { return none }

    spec last = supposed
    take_up_slack(edit supposed, condition)
    prove if none_is_empty(start.possible) { leaves_room(supposed, start, condition) } by {
      room_is_left(start, last, supposed, condition)
    }
  }

  prove every place in 0..quiz.size() {
    every letter: Letter {
      if none_is_empty(board.possible) and supposed.possible[place].has(letter) {
        is_supported(quiz, board, choice.place, place, letter)
      }
    }
  } by {
    if none_is_empty(board.possible) and supposed.possible[place].has(letter) {
      has_a_list(quiz, board, start, choice, conditions, place, letter)
    }
  }

  supposed
}

// If a count has been reached, no other question can add to it. If it needs every question that's
// left, they all have to. Otherwise any one of them could go either way.
fn take_up_slack(edit board: Board, condition: Condition) {
  require condition.fits(board.size())
  claim board.is_within(old board)
  claim every place in 0..board.size() {
    condition.span.has(place) or board.possible[place] == (old board).possible[place]
  }

  claim if none_is_empty((old board).possible[condition.span.start..condition.span.end]) {
    is_taut(board, old board, condition)
  }

  claim every answers: List<Letter> {
    if (old board).allows(answers) and condition.holds(answers) { board.allows(answers) }
  }

  needed = if board.fewest(condition) == condition.count {
    condition.letters.complement()
  } else if board.most(condition) == condition.count {
    condition.letters
  } else {
    return
  }

  for edit left in board.possible[condition.span.start..condition.span.end] {
    if left.overlaps(needed) { left = left.intersection(needed) }
  }
}
