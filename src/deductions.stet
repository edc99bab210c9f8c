// Finds the deductions that a person could make from what's on a board.
//
// A key doesn't trust them, since `puzzles.certify` checks each step that ends up in one. But
// `rating.after_look_aheads` takes the look-aheads with no check, so one that's wrong or missing
// could change a rating. rating.tests compares them with a slow model.
import ./board { Board, Fact }
import ./conditions { Condition, conditions_of }
import ./letters { Letter, Letters }
import ./questions { Place, Quiz }
import ./steps { Choice, Evidence, Step }

// Whether some questions are sure to count toward a condition, or sure not to.
type Side = counted | excluded

// Returns the letters that put a question on this side of a condition.
fn Side.letters(self, condition: Condition) -> Letters {
  match self {
    :counted => condition.letters
    :excluded => condition.letters.complement()
  }
}

// Returns the steps that would cross something new off the board, with the plainer kinds first.
pub fn available_steps(quiz: Quiz, board: Board) -> List<Step> {
  var from_answers = List<Step>(), from_open = List<Step>(), look_aheads = List<Step>()
  for place, left in board.possible {
    if left.single() is some(letter) {
      add_step(edit from_answers, outright(quiz, board, place))
      add_step(edit from_answers, no_slack(quiz, board, Choice { place, letter }))
      continue
    }

    for letter in left.list() {
      choice = Choice { place, letter }
      if rejection(quiz, board, choice) is some(step) {
        from_open.push(step)
      } else {
        add_step(edit look_aheads, look_ahead(quiz, board, choice))
      }
    }

    add_step(edit from_open, outright(quiz, board, place))
  }

  from_answers + from_open + look_aheads
}

fn add_step(edit steps: List<Step>, take step: Step?) {
  if take step is some(found) { steps.push(found) }
}

// Finds what all the remaining choices of one question agree on about the other questions.
fn outright(quiz: Quiz, board: Board, source: Place) -> Step? {
  var allowed = List.filled(quiz.size(), Letters.empty())
  for letter in board.possible[source].list() {
    conditions = conditions_of(quiz, source, letter)
    for place in 0..quiz.size() {
      allowed[place] = allowed[place].union(allowed_by(conditions, place))
    }
  }

  var findings = List<Fact>()
  for place, letters in allowed {
    finding = Fact { place, letters }
    if place != source and not board.knows(finding) { findings.push(finding) }
  }

  if findings.is_empty() { return none }
  Step { argument: :outright(Fact { place: source, letters: board.possible[source] }), findings }
}

// Returns the letters that the conditions leave for a question, whatever the other answers are.
fn allowed_by(conditions: [Condition], place: Place) -> Letters {
  for condition in conditions {
    if not condition.span.has(place) { continue }
    if condition.count == 0 { return condition.letters.complement() }
    if condition.count == condition.span.size() { return condition.letters }
  }

  Letters.full()
}

// Finds what follows when a right answer's count has been reached, or needs every question left.
fn no_slack(quiz: Quiz, board: Board, choice: Choice) -> Step? {
  for condition in conditions_of(quiz, choice.place, choice.letter) {
    fewest = board.fewest(condition)
    most = board.most(condition)
    if fewest == most or (fewest != condition.count and most != condition.count) { continue }

    side: Side = if fewest == condition.count { :counted } else { :excluded }
    known = facts_on_side(board, condition, side)
    if known.is_empty() { continue }  // `outright` says this more simply.

    letters = side.letters(condition).complement()
    var findings = List<Fact>()
    for place in condition.span.start..condition.span.end {
      finding = Fact { place, letters }
      if board.possible[place].overlaps(letters) and not board.knows(finding) {
        findings.push(finding)
      }
    }

    evidence: Evidence = if side is :counted {
      :listed(known)
    } else {
      candidates(condition, known)
    }

    return Step { argument: :no_slack(choice, evidence), findings }
  }

  none
}

fn rejection(quiz: Quiz, board: Board, choice: Choice) -> Step? {
  evidence = try evidence_against(quiz, board, choice, [choice])
  Step { argument: :rejection(choice.fact(), evidence), findings: [choice.fact().negation()] }
}

// Looks one question ahead: a choice may name another question's answer, which then can't be true.
fn look_ahead(quiz: Quiz, board: Board, choice: Choice) -> Step? {
  conditions = conditions_of(quiz, choice.place, choice.letter)
  naming =
    try conditions.first_where(condition => condition.span.size() == 1 and condition.count == 1)
  forced = Choice { place: naming.span.start, letter: try naming.letters.single() }
  if forced.place == choice.place { return none }

  evidence = try evidence_against(quiz, board, forced, [choice, forced])
  Step { argument: :look_ahead(choice, forced, evidence), findings: [choice.fact().negation()] }
}

// Finds why `choice` couldn't be true if the `supposed` choices were right.
fn evidence_against(quiz: Quiz, board: Board, choice: Choice, supposed: [Choice]) -> Evidence? {
  var trial = copy board
  for guess in supposed { trial.learn(guess.fact()) }

  // A search's last condition is that it passed no match, which often rules out several choices.
  conditions = conditions_of(quiz, choice.place, choice.letter)
  condition = try conditions.last_where(condition => trial.breaks(condition))
  if condition.letters.is_empty() { return Evidence.no_such_letter }

  side: Side = if trial.fewest(condition) > condition.count { :counted } else { :excluded }
  on_side = facts_on_side(trial, condition, side)
  var known = on_side.filter(fact => not supposed.any(guess => guess.place == fact.place))

  // Cite as little as will do, except that a count reads best with all that's known about it.
  needed = 1
    + if side is :counted { condition.count } else { condition.span.size() - condition.count }
  if on_side.size - known.size >= needed {
    known.clear()
  } else if condition.span.size() == 1 and board.answer(condition.span.start) is some(letter) {
    known = [Choice { place: condition.span.start, letter }.fact()]
  } else if needed == 1 {
    known.truncate(1)
  }

  for guess in supposed {
    if on_side.any(fact => fact.place == guess.place) { known.push(guess.fact()) }
  }

  if side is :excluded and condition.count < condition.span.size() {
    return candidates(condition, known)
  }

  Evidence.listed(known)
}

// Names the questions that could still count toward a condition, once the `excluded` ones can't.
fn candidates(condition: Condition, excluded: [Fact]) -> Evidence {
  places = condition.span.places().filter(place => not excluded.any(fact => fact.place == place))
  :candidates(condition.span, condition.letters, places)
}

// Returns a fact for each question in the condition's span that's sure to be on that side of it.
fn facts_on_side(board: Board, condition: Condition, side: Side) -> List<Fact> {
  var facts = List<Fact>()
  for place in condition.span.start..condition.span.end {
    fact = Fact { place, letters: side.letters(condition) }
    if board.knows(fact) { facts.push(fact) }
  }

  facts
}
