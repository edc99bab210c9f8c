import ./samples { fact, letters_of, small_quiz }

const whole = Span { start: 0, end: 3 }

fn choice(place: Place, letter: Letter) -> Choice { Choice { place, letter } }

fn is_sound(argument: Argument, findings: [Fact]) -> Bool {
  Step { argument, findings }.is_sound(small_quiz())
}

test "a question's remaining choices limit another, but no further than they say" {
  expect is_sound(:outright(fact(0, "AC")), [fact(1, "AB")])
  expect not is_sound(:outright(fact(0, "AC")), [fact(1, "B")])
  expect not is_sound(:outright(fact(0, "AC")), [fact(1, "AB"), fact(2, "D")])
}

test "a choice can be crossed out with nothing known" {
  no_a = fact(2, "A")
  expect is_sound(:impossible(no_a, :listed([fact(2, "A")])), [fact(2, "BCDE")])

  forced = choice(1, :b)
  expect is_sound(:backfires(choice(0, :a), forced, :listed([fact(0, "A")])), [fact(0, "BCDE")])
}

test "a true finding is refused if the step doesn't cite what it rests on" {
  two = fact(2, "E")
  expect is_sound(:impossible(two, :candidates(whole, letters_of("A"), [1])), [fact(2, "ABCD")])
  expect not is_sound(:impossible(two, :candidates(whole, letters_of("A"), [0, 1])), [
    fact(2, "ABCD"),
  ])
}

test "a step can't lean on a question that it doesn't quote" {
  // Q3's own words rule out its A, but a reader who is sent to Q1 wouldn't see that.
  expect not is_sound(:outright(fact(0, "ABCDE")), [fact(2, "BCDE")])
  expect not is_sound(:outright(fact(0, "ABCDE")), [fact(0, "C"), fact(1, "A"), fact(2, "D")])
}

test "a count that's been reached leaves no room for more" {
  one = choice(2, :d)
  argument: Argument = :no_slack(one, :listed([fact(1, "A")]))
  expect is_sound(argument, [fact(0, "BCDE")])
  expect not is_sound(argument, [fact(0, "A")])
  expect Step { argument, findings: [] }.givens() == [fact(2, "D"), fact(1, "A")]
}

test "a step's givens are what its evidence asserts, less what it only supposes" {
  listed: Evidence = :listed([fact(2, "AE"), fact(0, "A"), fact(1, "C")])
  expect Step { argument: :backfires(choice(0, :a), choice(1, :b), listed), findings: [] }.givens()
    == [fact(2, "AE"), fact(1, "C")]

  only_q2: Evidence = :candidates(whole, letters_of("A"), [1])
  expect Step { argument: :impossible(fact(2, "E"), only_q2), findings: [] }.givens()
    == [fact(0, "BCDE")]
  expect Step { argument: :impossible(fact(2, "A"), only_q2), findings: [] }.givens()
    == [fact(0, "BCDE"), fact(2, "BCDE")]
}
