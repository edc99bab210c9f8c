// Turns a puzzle's steps into a key, which has a section for each answer in solving order.
import ./board { Board, Fact }
import ./letters { Letters }
import ./phrases {
  either, fact_clauses, letters_label, places_label, series, span_label, statement,
}
import ./puzzles { Puzzle }
import ./questions { Quiz }
import ./steps { Choice, Evidence, Step }
import ./wording { question_label }

pub data Section {
  answers: List<Choice>,  // There's more than one if a single deduction settles several.
  paragraphs: List<Text>,
  board: Board,  // What's known by the end of the section.
}

pub fn Section.heading(self) -> Text { conclusion(@answers.map(answer => answer.fact())) }

pub fn sections(puzzle: Puzzle) -> List<Section> {
  var done = List<Section>(), board = Board.blank(puzzle.quiz.size()), start = 0
  for at, step in puzzle.steps {
    open = board.open_places()
    board.learn_all(step.findings)
    answers = open.filter_map(place => board.answer(place).map(letter => Choice { place, letter }))
    if answers.is_empty() { continue }

    var paragraphs = paragraphs_for(puzzle.quiz, puzzle.steps[start..at + 1])
    by_elimination = answers.filter(answer => not step.findings.has(answer.fact()))
    if not by_elimination.is_empty() {
      left = by_elimination.map(answer => "{answer.letter.text} for {question_label(answer.place)}")
      paragraphs[paragraphs.size - 1] += " That leaves {series(left, "and")}."
    }

    done.push(Section { answers, paragraphs, board })
    start = at + 1
  }

  done
}

// Choices of one question that fail for a like reason, and so can share a paragraph.
type Rejection { choices: List<Choice>, evidence: Evidence }

fn paragraphs_for(quiz: Quiz, steps: [Step]) -> List<Text> {
  var paragraphs = List<Text>()

  // No step of a run cites another, since none cites its own question. So they can be regrouped.
  for run in steps.chunks_by(step => (step.witness(), step.argument is :impossible(_, _))) {
    var rejections = List<Rejection>()
    for step in run {
      match step.argument {
        :outright(source) => paragraphs.push(outright(quiz, source, step.findings))
        :no_slack(choice, evidence) =>
          paragraphs.push(no_slack(quiz, choice, evidence, step.findings))
        :backfires(choice, forced, evidence) =>
          paragraphs.push(backfire(quiz, choice, forced, evidence))
        :impossible(choice, evidence) => add_rejection(edit rejections, quiz, choice, evidence)
      }
    }

    for rejection in rejections { paragraphs.push(rejected(quiz, rejection)) }
  }

  paragraphs
}

fn add_rejection(edit rejections: List<Rejection>, quiz: Quiz, choice: Choice, evidence: Evidence) {
  for edit earlier in rejections {
    is_same =
      objection(quiz, evidence, [choice]) == objection(quiz, earlier.evidence, earlier.choices[..1])
    if is_same or (names_one_answer(evidence) and names_one_answer(earlier.evidence)) {
      earlier.choices.push(choice)
      if not is_same { earlier.evidence.known.extend(evidence.known) }
      return
    }
  }

  rejections.push(Rejection { choices: [choice], evidence })
}

fn names_one_answer(evidence: Evidence) -> Bool {
  evidence.condition.span.size() == 1
    and evidence.side is :excluded
    and not evidence.known.is_empty()
}

fn outright(quiz: Quiz, source: Fact, findings: [Fact]) -> Text {
  label = question_label(source.place)
  said = statement(quiz, source.place, source.letters)
  found = conclusion(findings)
  opening = match source.letters.size() {
    1 => "{label} is {either(source.letters)}, which says that {said}."
    5 => "Whatever {label} is, {said}."
    else => "{label} is {either(source.letters)}, so {said}."
  }

  if found == said { return opening }
  link = match source.letters.size() {
    1 => "So"
    2 => "Either way,"
    else => "In each case,"
  }

  "{opening} {link} {found}."
}

fn no_slack(quiz: Quiz, choice: Choice, evidence: Evidence, findings: [Fact]) -> Text {
  reason = match evidence.side {
    :counted => conclusion(evidence.known)
    :excluded => candidates(quiz, evidence, [])
  }

  "{is_choice(choice)}, which says that {said_by(quiz, choice)}. We know that {reason}. So {conclusion(findings)}."
}

fn rejected(quiz: Quiz, rejection: Rejection) -> Text {
  first = rejection.choices[0]
  letters = Letters.matching(letter => rejection.choices.any(choice => choice.letter == letter))
  label = question_label(first.place)
  "If {label} is {either(letters)}, then {statement(quiz, first.place, letters)}. "
    + "But {objection(quiz, rejection.evidence, [first])}. So {label} is not {either(letters)}."
}

fn backfire(quiz: Quiz, choice: Choice, forced: Choice, evidence: Evidence) -> Text {
  "{supposition(quiz, choice)} {supposition(quiz, forced)} But {objection(quiz, evidence, [choice, forced])}. "
    + "So {question_label(choice.place)} is not {choice.letter.text}."
}

fn is_choice(choice: Choice) -> Text { "{question_label(choice.place)} is {choice.letter.text}" }

fn said_by(quiz: Quiz, choice: Choice) -> Text {
  statement(quiz, choice.place, Letters.only(choice.letter))
}

fn supposition(quiz: Quiz, choice: Choice) -> Text {
  "If {is_choice(choice)}, then {said_by(quiz, choice)}."
}

fn conclusion(facts: [Fact]) -> Text { joined(fact_clauses(facts)) }

// A clause can have an "and" of its own, so even two clauses get a comma.
fn joined(clauses: [Text]) -> Text {
  if clauses.size == 1 { return clauses[0] }
  "{clauses[..clauses.size - 1].join(", ")}, and {clauses[clauses.size - 1]}"
}

// Says why a condition can't be met, if the `supposed` choices are right.
fn objection(quiz: Quiz, evidence: Evidence, supposed: [Choice]) -> Text {
  condition = evidence.condition
  if condition.letters.is_empty() { return "there is no such letter" }

  letters = evidence.side.letters(condition)
  guesses = supposed.filter(guess => condition.span.has(guess.place) and letters.has(guess.letter))
  if evidence.side is :excluded and condition.count < condition.span.size() {
    return (if guesses.is_empty() { "" } else { "then " }) + candidates(quiz, evidence, guesses)
  }

  would_be = guesses.map(guess => "{question_label(guess.place)} would be {guess.letter.text}")
  joined(fact_clauses(evidence.known) + would_be)
}

// Names the questions that could still count toward a condition, as in "only Q2 could be B".
fn candidates(quiz: Quiz, evidence: Evidence, guesses: [Choice]) -> Text {
  span = evidence.condition.span
  excluded = evidence.known.map(fact => fact.place) + guesses.map(guess => guess.place)
  places = span.places().filter(place => not excluded.has(place))
  subject = if not places.is_empty() {
    "only {places_label(places)}"
  } else if span.size() == quiz.size() {
    "no answer"
  } else {
    "none of {span_label(span)}"
  }

  "{subject} could be {letters_label(evidence.condition.letters, places.size > 1)}"
}
