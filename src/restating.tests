import ./questions { Span }
import ./samples { choice, fact, letters_of, look_ahead, rejection }

// Only what this finds matters here.
fn showing(finding: Fact) -> Step {
  Step { argument: :outright(fact(4, "ABCDE")), findings: [finding] }
}

fn vowels_among(places: [Place]) -> Evidence {
  :candidates(Span { start: 0, end: 4 }, letters_of("AE"), places)
}

test "a question is a candidate until the key has crossed out each of the letters" {
  stale = rejection(fact(4, "A"), vowels_among([0, 1, 2]))
  before = [showing(fact(0, "BCDE")), showing(fact(1, "BCD")), showing(fact(3, "C"))]
  after = [showing(fact(2, "B"))]
  expect narrow_candidates(5, before[..] + [stale] + after)
    == before[..] + [rejection(fact(4, "A"), vowels_among([0, 2]))] + after
}

test "both choices that a look-ahead supposes count toward its candidates" {
  (first, forced) = (choice(0, :b), choice(1, :e))
  stale = Step { argument: :look_ahead(first, forced, vowels_among([1, 2, 3])), findings: [] }
  expect narrow_candidates(5, [showing(fact(2, "C")), stale])[1].argument
    == :look_ahead(first, forced, vowels_among([1, 3]))
}

test "a look-ahead is cut short only after its second choice has been crossed out" {
  step = look_ahead(choice(0, :b), choice(1, :e), vowels_among([1]))

  // It cites just that the choice is crossed out, even if the answer is known.
  crossing = showing(fact(1, each("ABCD", "C")))
  expect cut_short(5, [crossing, step])
    == [crossing, rejection(fact(0, "B"), :listed([fact(1, "ABCD")]))]

  too_late = [showing(fact(1, "AE")), step, crossing]
  expect cut_short(5, too_late) == too_late
}
