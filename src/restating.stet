// Restates each step, given all that the key has shown before it. The solver found it on another
// board, and cited as little as would do.
import ./board { Board, Fact }
import ./letters { Letter, Letters }
import ./progress { is_crossed_out, is_left_by }
import ./questions { Place }
import ./steps { Argument, Evidence, Step, has_no_look_ahead }

// Makes a plain deduction of each look-ahead whose second choice has been crossed out already.
pub fn cut_short(quiz_size: Size, steps: [Step]) -> List<Step> {
  claim looks_ahead_only_to_open_choices(result)
  claim has_findings_of(result, steps, steps.size)
  claim if has_no_look_ahead(steps) { has_no_look_ahead(result) }

  var restated = List<Step>(), board = Board.blank(quiz_size)
  for at, step in steps {
    invariant has_findings_of(restated, steps, at) and is_left_by(board, steps, at)

    argument: Argument = match step.argument {
      :look_ahead(choice, forced, _) if board.knows(forced.fact().negation()) =>
        :rejection(choice.fact(), :listed([forced.fact().negation()]))
      else => step.argument
    }

    restated.push(Step { ..step, argument })
    board.learn_all(step.findings)
  }

  restated
}

// Leaves out of each "could be" the questions that no longer could.
pub fn narrow_candidates(quiz_size: Size, steps: [Step]) -> List<Step> {
  claim has_current_candidates(result)
  claim has_findings_of(result, steps, steps.size)
  claim if looks_ahead_only_to_open_choices(steps) { looks_ahead_only_to_open_choices(result) }
  claim if has_no_look_ahead(steps) { has_no_look_ahead(result) }

  var restated = List<Step>(), board = Board.blank(quiz_size)
  for at, step in steps {
    invariant has_findings_of(restated, steps, at) and is_left_by(board, steps, at)
    invariant every done, earlier in restated { is_current(earlier, steps, done) }

    argument: Argument = match step.argument {
      :outright(source) => :outright(source)
      :no_slack(choice, evidence) => :no_slack(choice, narrowed(evidence, board, []))
      :rejection(choices, evidence) => :rejection(choices, narrowed(evidence, board, [choices]))
      :look_ahead(choice, forced, evidence) =>
        :look_ahead(choice, forced, narrowed(evidence, board, [choice.fact(), forced.fact()]))
    }

    restated.push(Step { ..step, argument })
    board.learn_all(step.findings)
  }

  restated
}

fn narrowed(evidence: Evidence, board: Board, supposed: [Fact]) -> Evidence {
  claim every steps: List<Step> {
    every count: Size {
      if is_left_by(board, steps, count) { names_just_those_left(result, supposed, steps, count) }
    }
  }

  :candidates(span, letters, _) = evidence else return evidence
  var places = List<Place>()
  for place in span.start..span.end {
    invariant every other: Place {
      places.has(other)
        == (span.start <= other < place and could_be(other, letters, board, supposed))
    }

    invariant place == span.start or place <= board.size()

    if could_be(place, letters, board, supposed) { places.push(place) }
  }

  :candidates(span, letters, places)
}

fn could_be(place: Place, letters: Letters, board: Board, supposed: [Fact]) -> Bool {
  board.possible[place].overlaps(letters)
    and supposed.all(guess => guess.place != place or guess.letters.overlaps(letters))
}

// Each "could be" names just the questions that still could, at that point in the key.
pub spec fn has_current_candidates(steps: [Step]) -> Bool {
  every at, step in steps { is_current(step, steps, at) }
}

spec fn is_current(step: Step, steps: [Step], count: Int) -> Bool {
  match step.argument {
    :outright(_) => true
    :no_slack(_, evidence) => names_just_those_left(evidence, [], steps, count)
    :rejection(choices, evidence) => names_just_those_left(evidence, [choices], steps, count)
    :look_ahead(choice, forced, evidence) =>
      names_just_those_left(evidence, [choice.fact(), forced.fact()], steps, count)
  }
}

// A question is a candidate if the first `count` steps leave it one of the letters, unless it's
// `supposed` to be something else.
spec fn names_just_those_left(
  evidence: Evidence,
  supposed: [Fact],
  steps: [Step],
  count: Int,
) -> Bool {
  :candidates(span, letters, places) = evidence else return true
  every place: Place {
    places.has(place)
      == (span.has(place)
        and (any letter: Letter {
          letters.has(letter) and not is_crossed_out(place, letter, steps, count)
        })
        and every guess in supposed { guess.place != place or guess.letters.overlaps(letters) })
  }
}

// No second "If" supposes a choice that's been crossed out by that point in the key.
pub spec fn looks_ahead_only_to_open_choices(steps: [Step]) -> Bool {
  every at, step in steps { supposes_open_choice(step, steps, at) }
}

spec fn supposes_open_choice(step: Step, steps: [Step], count: Int) -> Bool {
  :look_ahead(_, forced, _) = step.argument else return true
  not is_crossed_out(forced.place, forced.letter, steps, count)
}

// `restated` stands for the first `count` steps, and each crosses out what it did before.
spec fn has_findings_of(restated: [Step], steps: [Step], count: Int) -> Bool {
  restated.size == count
    and count <= steps.size
    and every at, step in restated { step.findings == steps[at].findings }
}
