// Only the proofs of plain deductions use this. It shows that counts that are within reach can all
// be met, by one list of answers.
part of plain_deductions

spec fn none_is_empty(possible: [Letters]) -> Bool {
  every left in possible { not left.is_empty() }
}

// The count lies between the fewest and the most of these questions that could have `letters`.
spec fn is_reachable(possible: [Letters], letters: Letters, count: Int) -> Bool {
  possible.count(left => left.is_within(letters))
    <= count
    <= possible.count(left => left.overlaps(letters))
}

spec fn can_meet(possible: [Letters], condition: Condition) -> Bool {
  condition.span.start <= condition.span.end <= possible.size
    and is_reachable(
      possible[condition.span.start..condition.span.end],
      condition.letters,
      condition.count,
    )
}

spec fn are_apart(conditions: [Condition]) -> Bool {
  every at, later in conditions {
    every earlier in conditions[..at] {
      earlier.span.end <= later.span.start or later.span.end <= earlier.span.start
    }
  }
}

spec fn is_drawn_from(answers: [Letter], possible: [Letters]) -> Bool {
  answers.size == possible.size
    and every place in 0..possible.size { possible[place].has(answers[place]) }
}

spec fn first_of(letters: Letters) -> Letter {
  claim letters.is_empty() or letters.has(result)

  if letters.a {
    :a
  } else if letters.b {
    :b
  } else if letters.c {
    :c
  } else if letters.d {
    :d
  } else {
    :e
  }
}

// Picks a letter for each question, so that `count` of them are among `letters`.
spec fn picks(possible: [Letters], letters: Letters, count: Int) -> [Letter] {
  claim result.size == possible.size
  claim if none_is_empty(possible) { is_drawn_from(result, possible) }
  claim if none_is_empty(possible) and is_reachable(possible, letters, count) {
    result.count(answer => letters.has(answer)) == count
  }

  last = possible.last() else return []
  rest = possible[..possible.size - 1]
  if last.is_within(letters)
      or (last.overlaps(letters) and not is_reachable(rest, letters, count)) {
    picks(rest, letters, count - 1) + [first_of(last.intersection(letters))]
  } else {
    picks(rest, letters, count) + [first_of(last.intersection(letters.complement()))]
  }
}

spec fn meets(answers: [Letter], condition: Condition) -> Bool {
  condition.span.start <= condition.span.end <= answers.size
    and answers[condition.span.start..condition.span.end].count(
      answer => condition.letters.has(answer)
    ) == condition.count
}

// A list that meets all the conditions, each within its own span.
spec fn list_meeting(possible: [Letters], conditions: [Condition]) -> [Letter] {
  require none_is_empty(possible) and are_apart(conditions)
  require every condition in conditions { can_meet(possible, condition) }
  claim is_drawn_from(result, possible)
  claim every condition in conditions { meets(result, condition) }

  last = conditions.last() else return picks(possible, Letters.full(), 0)
  others = list_meeting(possible, conditions[..conditions.size - 1])
  others[..last.span.start]
    + picks(possible[last.span.start..last.span.end], last.letters, last.count)
    + others[last.span.end..]
}
