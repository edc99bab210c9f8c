import ./questions { Span }
import ./samples { fact, letters_of }
import ./steps { Choice }

// Only what this finds matters here.
fn showing(finding: Fact) -> Step {
  Step { argument: :outright(fact(4, "ABCDE")), findings: [finding] }
}

fn vowels_among(places: [Place]) -> Evidence {
  :candidates(Span { start: 0, end: 4 }, letters_of("AE"), places)
}

fn rejecting(choices: Fact, evidence: Evidence) -> Step {
  Step { argument: :impossible(choices, evidence), findings: [choices.negation()] }
}

test "a question is a candidate until the key has crossed out each of the letters" {
  stale = rejecting(fact(4, "A"), vowels_among([0, 1, 2]))
  before = [showing(fact(0, "BCDE")), showing(fact(1, "BCD")), showing(fact(3, "C"))]
  after = [showing(fact(2, "B"))]
  expect narrow_candidates(5, before[..] + [stale] + after)
    == before[..] + [rejecting(fact(4, "A"), vowels_among([0, 2]))] + after
}

test "both choices that a look-ahead supposes count toward its candidates" {
  choice = Choice { place: 0, letter: :b }
  forced = Choice { place: 1, letter: :e }
  stale = Step { argument: :backfires(choice, forced, vowels_among([1, 2, 3])), findings: [] }
  expect narrow_candidates(5, [showing(fact(2, "C")), stale])[1].argument
    == :backfires(choice, forced, vowels_among([1, 3]))
}
