import ./samples { choice, fact, letters_of, small_quiz, whole }
import ./steps { Argument }

fn passes(argument: Argument, findings: [Fact]) -> Bool {
  is_sound(small_quiz(), Step { argument, findings })
}

test "a question's remaining choices limit another, but no further than they say" {
  expect passes(:outright(fact(0, "AC")), [fact(1, "AB")])
  expect not passes(:outright(fact(0, "AC")), [fact(1, "B")])
  expect not passes(:outright(fact(0, "AC")), [fact(1, "AB"), fact(2, "D")])
}

test "a choice can be crossed out with nothing known" {
  no_a = fact(2, "A")
  expect passes(:rejection(no_a, :listed([fact(2, "A")])), [fact(2, "BCDE")])

  forced = choice(1, :b)
  expect passes(:look_ahead(choice(0, :a), forced, :listed([fact(0, "A")])), [fact(0, "BCDE")])
}

test "a true finding is refused if the step doesn't cite what it rests on" {
  two = fact(2, "E")
  expect passes(:rejection(two, :candidates(whole, letters_of("A"), [1])), [fact(2, "ABCD")])
  expect not passes(:rejection(two, :candidates(whole, letters_of("A"), [0, 1])), [fact(2, "ABCD")])
}

test "a step can't lean on a question that it doesn't quote" {
  // Q3's own words rule out its A, but a reader who is sent to Q1 wouldn't see that.
  expect not passes(:outright(fact(0, "ABCDE")), [fact(2, "BCDE")])
  expect not passes(:outright(fact(0, "ABCDE")), [fact(0, "C"), fact(1, "A"), fact(2, "D")])
}

test "a count that's been reached leaves no room for more" {
  one = choice(2, :d)
  argument: Argument = :no_slack(one, :listed([fact(1, "A")]))
  expect passes(argument, [fact(0, "BCDE")])
  expect not passes(argument, [fact(0, "A")])
}

test "a look-ahead has to force the choice that it says it does" {
  // Q2's C is refuted too if Q1 is A, but it's B that Q1's A forces.
  would_be_a: Evidence = :listed([fact(0, "A")])
  expect not passes(:look_ahead(choice(0, :a), choice(1, :c), would_be_a), [fact(0, "BCDE")])
}

test "a look-ahead's evidence has to be what refutes the forced choice" {
  beside_the_point: Evidence = :listed([fact(1, "B")])
  expect not passes(:look_ahead(choice(0, :a), choice(1, :b), beside_the_point), [fact(0, "BCDE")])
}

test "a rejection refutes each choice that it names, and crosses out just those" {
  no_a: Evidence = :listed([fact(0, "C"), fact(1, "C")])
  expect passes(:rejection(fact(2, "BE"), no_a), [fact(2, "ACD")])
  expect not passes(:rejection(fact(2, "BE"), no_a), [fact(2, "CD")])
  expect not passes(:rejection(fact(2, "BE"), no_a), [fact(2, "ABCD")])

  // With Q1 still open, one answer could be A, as Q3's D says.
  expect not passes(:rejection(fact(2, "BD"), :listed([fact(1, "C")])), [fact(2, "ACE")])
}

test "evidence is refused if its words wouldn't make sense, though the choice is false" {
  evidence = each(
    Evidence.listed([]),
    :no_such_letter,
    :candidates(Span { start: 0, end: 2 }, letters_of("A"), []),
  )
  expect not passes(:rejection(fact(2, "B"), evidence), [fact(2, "ACDE")])
}

test "a step about a question that the quiz doesn't have is refused" {
  expect not passes(:outright(fact(3, "A")), [])
  expect not passes(:outright(fact(0, "C")), [fact(3, "ABCDE")])
}
