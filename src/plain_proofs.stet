// The lemmas that show that plain deductions cross out neither too much nor too little.
part of plain_deductions

// `board` still holds every part of `start` that no plain deduction could touch.
spec fn keeps_closed(quiz: Quiz, start: Board, board: Board) -> Bool {
  every other: Board {
    if other.is_within(start) and is_closed(quiz, other) { other.is_within(board) }
  }
}

proof fn stays_within(quiz: Quiz, other: Board, before: Board, after: Board, source: Place) {
  require source < quiz.size() and other.is_within(before) and after.is_within(before)
  require tells_nothing(quiz, other, source)
  require every answers: List<Letter> {
    if before.allows(answers) and quiz.is_right_at(source, answers) { after.allows(answers) }
  }

  claim other.is_within(after)
}

// The board's letters, with just `letter` left at `place`.
spec fn pinned(board: Board, place: Int, letter: Letter) -> [Letters] {
  require 0 <= place < board.size()

  board.possible.with_item_at(place, Letters.only(letter))
}

// Whichever letter of `left` is chosen, the condition can still be met on `board`.
spec fn leaves_room(left: Board, board: Board, condition: Condition) -> Bool {
  every place in 0..min(left.size(), board.size()) {
    every letter: Letter {
      if left.possible[place].has(letter) { can_meet(pinned(board, place, letter), condition) }
    }
  }
}

// A letter that leaves room for each of a choice's conditions is in a list that makes it right.
proof fn has_a_list(
  quiz: Quiz,
  board: Board,
  start: Board,
  choice: Choice,
  conditions: [Condition],
  place: Place,
  letter: Letter,
) {
  require board.size() == quiz.size() and choice.place < quiz.size() and place < quiz.size()
  require start.is_within(board) and none_is_empty(start.possible)
  require start.possible[choice.place] == Letters.only(choice.letter)
    and start.possible[place].has(letter)
  require are_apart(conditions)
  require every condition in conditions { can_meet(pinned(start, place, letter), condition) }
  require every answers: List<Letter> {
    if answers.size == quiz.size()
        and answers[choice.place] == choice.letter
        and every condition in conditions { condition.holds(answers) } {
      quiz.is_right_at(choice.place, answers)
    }
  }

  claim is_supported(quiz, board, choice.place, place, letter)

  answers = list_meeting(pinned(start, place, letter), conditions)
  prove answers[place] == letter and answers[choice.place] == choice.letter
  prove every condition in conditions { condition.holds(answers) }
  prove board.allows(answers) and quiz.is_right_at(choice.place, answers)
}

// Where the condition had no slack on `before`, `after` has lost the letters that would break it.
spec fn is_taut(after: Board, before: Board, condition: Condition) -> Bool {
  condition.fits(before.size())
    and after.is_within(before)
    and every place in condition.span.start..condition.span.end {
      (before.fewest(condition) != condition.count
          or before.possible[place].is_within(condition.letters)
          or not after.possible[place].overlaps(condition.letters))
        and (before.most(condition) != condition.count
          or not before.possible[place].overlaps(condition.letters)
          or after.possible[place].is_within(condition.letters))
    }
}

proof fn room_is_left(start: Board, before: Board, after: Board, condition: Condition) {
  require before.is_within(start)
    and is_taut(after, before, condition)
    and none_is_empty(start.possible)
  require every place in condition.span.start..condition.span.end {
    before.possible[place] == start.possible[place]
  }

  require not before.breaks(condition)
  claim leaves_room(after, start, condition)

  prove every place in 0..start.size() {
    every letter: Letter {
      if after.possible[place].has(letter) { can_meet(pinned(start, place, letter), condition) }
    }
  } by {
    pinning(start, condition, place, letter)
  }
}

// Choosing one question's letter moves each end of a count's range by one at most.
proof fn pinning(board: Board, condition: Condition, place: Place, letter: Letter) {
  require condition.fits(board.size()) and place < board.size()
  claim pinned(board, place, letter)[condition.span.start..condition.span.end]
      .count(left => left.is_within(condition.letters))
    == board.fewest(condition)
      + if condition.span.has(place) {
        Int(condition.letters.has(letter)) - Int(board.possible[place].is_within(condition.letters))
      } else {
        0
      }

  claim pinned(board, place, letter)[condition.span.start..condition.span.end]
      .count(left => left.overlaps(condition.letters))
    == board.most(condition)
      + if condition.span.has(place) {
        Int(condition.letters.has(letter)) - Int(board.possible[place].overlaps(condition.letters))
      } else {
        0
      }
}
