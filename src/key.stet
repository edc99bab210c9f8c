// Turns a puzzle's steps into a key, which has a section for each answer in solving order.
import ./board { Board, Fact }
import ./letters { Letters }
import ./phrases {
  either, fact_clauses, letters_label, places_label, series, span_label, statement,
}
import ./puzzles { Puzzle }
import ./questions { Place, Quiz, Span }
import ./stages { Stage }
import ./steps { Choice, Evidence, Step }
import ./wording { question_label }

pub data Section {
  answers: List<Choice>,
  paragraphs: List<Text>,
  board: Board,  // What's known by the end of the section.
}

pub fn Section.heading(self) -> Text { conclusion(@answers.map(answer => answer.fact())) }

pub fn sections(puzzle: Puzzle) -> List<Section> {
  puzzle.stages.map(stage => section(puzzle, stage))
}

fn section(puzzle: Puzzle, stage: Stage) -> Section {
  steps = puzzle.steps[stage.start..stage.end]
  var paragraphs = steps.map(step => paragraph(puzzle.quiz, step))
  by_elimination = stage.answers.filter(answer => not steps.any(step => announces(step, answer)))
  if not by_elimination.is_empty() {
    left = by_elimination.map(answer => "{answer.letter.text} for {question_label(answer.place)}")
    paragraphs[paragraphs.size - 1] += " That leaves {series(left, "and")}."
  }

  Section { answers: stage.answers, paragraphs, board: stage.board }
}

// Reports whether the step's own words give this answer, and don't just cross out the others.
fn announces(step: Step, answer: Choice) -> Bool {
  step.argument is not :rejection(_, _) and step.findings.has(answer.fact())
}

fn paragraph(quiz: Quiz, step: Step) -> Text {
  match step.argument {
    :outright(source) => outright(quiz, source, step.findings)
    :no_slack(choice, evidence) => no_slack(quiz, choice, evidence, step.findings)
    :rejection(choices, evidence) => rejection(quiz, choices, evidence)
    :look_ahead(choice, forced, evidence) => look_ahead(quiz, choice, forced, evidence)
  }
}

fn outright(quiz: Quiz, source: Fact, findings: [Fact]) -> Text {
  label = question_label(source.place)
  said = statement(quiz, source.place, source.letters)
  found = conclusion(findings)
  opening = match source.letters.size() {
    1 => "{label} is {either(source.letters)}, which says that {said}."
    5 => "Whatever {label} is, {said}."
    else => "{label} is {either(source.letters)}, so {said}."
  }

  if found == said { return opening }
  link = match source.letters.size() {
    1 => "So"
    2 => "Either way,"
    else => "In each case,"
  }

  "{opening} {link} {found}."
}

fn no_slack(quiz: Quiz, choice: Choice, evidence: Evidence, findings: [Fact]) -> Text {
  "{is_choice(choice)}, which says that {said_by(quiz, choice)}. We know that {cited(quiz, evidence, [])}. So {conclusion(findings)}."
}

fn rejection(quiz: Quiz, choices: Fact, evidence: Evidence) -> Text {
  label = question_label(choices.place)
  letters = either(choices.letters)
  "If {label} is {letters}, then {statement(quiz, choices.place, choices.letters)}. "
    + "But {cited(quiz, evidence, [choices.place])}. So {label} is not {letters}."
}

fn look_ahead(quiz: Quiz, choice: Choice, forced: Choice, evidence: Evidence) -> Text {
  "{supposition(quiz, choice)} {supposition(quiz, forced)} But {cited(quiz, evidence, [choice.place, forced.place])}. "
    + "So {question_label(choice.place)} is not {choice.letter.text}."
}

fn is_choice(choice: Choice) -> Text { "{question_label(choice.place)} is {choice.letter.text}" }

fn said_by(quiz: Quiz, choice: Choice) -> Text {
  statement(quiz, choice.place, Letters.only(choice.letter))
}

fn supposition(quiz: Quiz, choice: Choice) -> Text {
  "If {is_choice(choice)}, then {said_by(quiz, choice)}."
}

fn conclusion(facts: [Fact]) -> Text { joined(fact_clauses(facts)) }

// A clause can have an "and" of its own, so even two clauses get a comma.
fn joined(clauses: [Text]) -> Text {
  if clauses.size == 1 { return clauses[0] }
  "{clauses[..clauses.size - 1].join(", ")}, and {clauses[clauses.size - 1]}"
}

// Puts evidence into words, in an argument that supposes answers to the `supposed` questions.
fn cited(quiz: Quiz, evidence: Evidence, supposed: [Place]) -> Text {
  would_be = evidence.facts().filter(fact => supposed.has(fact.place))
  match evidence {
    :listed(facts) => joined(
      fact_clauses(facts.filter(fact => not would_be.has(fact)))
        + would_be.map(fact => "{question_label(fact.place)} would be {either(fact.letters)}")
    )
    :candidates(span, letters, places) =>
      (if would_be.is_empty() { "" } else { "then " }) + candidates(quiz, span, letters, places)
    :no_such_letter => "there is no such letter"
  }
}

fn candidates(quiz: Quiz, span: Span, letters: Letters, places: [Place]) -> Text {
  is_whole_quiz = span.size() == quiz.size()
  subject = if places.is_empty() {
    if is_whole_quiz { "no answer" } else { "none of {span_label(span)}" }
  } else if is_whole_quiz {
    "only {places_label(places)}"
  } else {
    "among {span_label(span)}, only {places_label(places)}"
  }

  "{subject} could be {letters_label(letters, places.size > 1)}"
}
