import ./questions { Span }
import ./samples { fact, letters_of }
import ./steps { Choice }

// Only what this finds matters here.
fn showing(finding: Fact) -> Step {
  Step { argument: :outright(fact(4, "ABCDE")), findings: [finding] }
}

fn vowels_among(places: [Place]) -> Evidence {
  :candidates(Span { start: 0, end: 4 }, letters_of("AE"), places)
}

fn rejecting(choices: Fact, evidence: Evidence) -> Step {
  Step { argument: :rejection(choices, evidence), findings: [choices.negation()] }
}

test "a question is a candidate until the key has crossed out each of the letters" {
  stale = rejecting(fact(4, "A"), vowels_among([0, 1, 2]))
  before = [showing(fact(0, "BCDE")), showing(fact(1, "BCD")), showing(fact(3, "C"))]
  after = [showing(fact(2, "B"))]
  expect narrow_candidates(5, before[..] + [stale] + after)
    == before[..] + [rejecting(fact(4, "A"), vowels_among([0, 2]))] + after
}

test "both choices that a look-ahead supposes count toward its candidates" {
  choice = Choice { place: 0, letter: :b }
  forced = Choice { place: 1, letter: :e }
  stale = Step { argument: :look_ahead(choice, forced, vowels_among([1, 2, 3])), findings: [] }
  expect narrow_candidates(5, [showing(fact(2, "C")), stale])[1].argument
    == :look_ahead(choice, forced, vowels_among([1, 3]))
}

test "a look-ahead is cut short only after its second choice has been crossed out" {
  choice = Choice { place: 0, letter: :b }
  look_ahead = Step {
    argument: :look_ahead(choice, Choice { place: 1, letter: :e }, vowels_among([1])),
    findings: [fact(0, "ACDE")],
  }

  // It cites just that the choice is crossed out, even if the answer is known.
  crossing = showing(fact(1, each("ABCD", "C")))
  expect cut_short(5, [crossing, look_ahead])
    == [crossing, rejecting(fact(0, "B"), :listed([fact(1, "ABCD")]))]

  too_late = [showing(fact(1, "AE")), look_ahead, crossing]
  expect cut_short(5, too_late) == too_late
}
