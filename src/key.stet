// Turns a puzzle's steps into a key, which has a section for each answer in solving order.
import ./board { Board, Fact }
import ./conditions { conditions_of }
import ./letters { Letters }
import ./phrases {
  either, fact_clauses, letters_label, places_label, series, span_label, statement,
}
import ./puzzles { Puzzle }
import ./questions { Place, Quiz, Span }
import ./steps { Choice, Evidence, Step }
import ./wording { question_label }

pub data Section {
  answers: List<Choice>,  // There's more than one if a single deduction settles several.
  paragraphs: List<Text>,
  board: Board,  // What's known by the end of the section.
}

pub fn Section.heading(self) -> Text { conclusion(@answers.map(answer => answer.fact())) }

pub fn sections(puzzle: Puzzle) -> List<Section> {
  var done = List<Section>(), board = Board.blank(puzzle.quiz.size()), start = 0
  for at, step in puzzle.steps {
    open = board.open_places()
    board.learn_all(step.findings)
    answers = open.filter_map(place => board.answer(place).map(letter => Choice { place, letter }))
    if answers.is_empty() { continue }

    var paragraphs = paragraphs_for(puzzle.quiz, puzzle.steps[start..at + 1])
    by_elimination = answers.filter(answer => not step.findings.has(answer.fact()))
    if not by_elimination.is_empty() {
      left = by_elimination.map(answer => "{answer.letter.text} for {question_label(answer.place)}")
      paragraphs[paragraphs.size - 1] += " That leaves {series(left, "and")}."
    }

    done.push(Section { answers, paragraphs, board })
    start = at + 1
  }

  done
}

// Choices of one question that fail for a like reason, and so can share a paragraph.
type Rejection { choices: List<Choice>, evidence: Evidence, is_about_named: Bool }

fn paragraphs_for(quiz: Quiz, steps: [Step]) -> List<Text> {
  var paragraphs = List<Text>()

  // No step of a run cites another, since none cites its own question. So they can be regrouped.
  for run in steps.chunks_by(step => (step.witness(), step.argument is :impossible(_, _))) {
    var rejections = List<Rejection>()
    for step in run {
      match step.argument {
        :outright(source) => paragraphs.push(outright(quiz, source, step.findings))
        :no_slack(choice, evidence) =>
          paragraphs.push(no_slack(quiz, choice, evidence, step.findings))
        :backfires(choice, forced, evidence) =>
          paragraphs.push(backfire(quiz, choice, forced, evidence))
        :impossible(choice, evidence) => add_rejection(edit rejections, quiz, choice, evidence)
      }
    }

    for rejection in rejections { paragraphs.push(rejected(quiz, rejection)) }
  }

  paragraphs
}

fn add_rejection(edit rejections: List<Rejection>, quiz: Quiz, choice: Choice, evidence: Evidence) {
  is_about_named = contradicts_named_answer(quiz, choice, evidence)
  for edit earlier in rejections {
    if evidence != earlier.evidence {
      if not is_about_named or not earlier.is_about_named { continue }
      earlier.evidence = :listed(earlier.evidence.facts() + evidence.facts())
    }

    earlier.choices.push(choice)
    return
  }

  rejections.push(Rejection { choices: [choice], evidence, is_about_named })
}

// Reports whether the choice names another question's answer, and it's known to be something else.
fn contradicts_named_answer(quiz: Quiz, choice: Choice, evidence: Evidence) -> Bool {
  :listed([fact]) = evidence else return false
  fact.place != choice.place
    and conditions_of(quiz, choice.place, choice.letter).any(
      condition => condition.span == Span.only(fact.place)
        and not condition.letters.overlaps(fact.letters)
    )
}

fn outright(quiz: Quiz, source: Fact, findings: [Fact]) -> Text {
  label = question_label(source.place)
  said = statement(quiz, source.place, source.letters)
  found = conclusion(findings)
  opening = match source.letters.size() {
    1 => "{label} is {either(source.letters)}, which says that {said}."
    5 => "Whatever {label} is, {said}."
    else => "{label} is {either(source.letters)}, so {said}."
  }

  if found == said { return opening }
  link = match source.letters.size() {
    1 => "So"
    2 => "Either way,"
    else => "In each case,"
  }

  "{opening} {link} {found}."
}

fn no_slack(quiz: Quiz, choice: Choice, evidence: Evidence, findings: [Fact]) -> Text {
  "{is_choice(choice)}, which says that {said_by(quiz, choice)}. We know that {cited(quiz, evidence, [])}. So {conclusion(findings)}."
}

fn rejected(quiz: Quiz, rejection: Rejection) -> Text {
  first = rejection.choices[0]
  letters = Letters.matching(letter => rejection.choices.any(choice => choice.letter == letter))
  label = question_label(first.place)
  "If {label} is {either(letters)}, then {statement(quiz, first.place, letters)}. "
    + "But {cited(quiz, rejection.evidence, [first])}. So {label} is not {either(letters)}."
}

fn backfire(quiz: Quiz, choice: Choice, forced: Choice, evidence: Evidence) -> Text {
  "{supposition(quiz, choice)} {supposition(quiz, forced)} But {cited(quiz, evidence, [choice, forced])}. "
    + "So {question_label(choice.place)} is not {choice.letter.text}."
}

fn is_choice(choice: Choice) -> Text { "{question_label(choice.place)} is {choice.letter.text}" }

fn said_by(quiz: Quiz, choice: Choice) -> Text {
  statement(quiz, choice.place, Letters.only(choice.letter))
}

fn supposition(quiz: Quiz, choice: Choice) -> Text {
  "If {is_choice(choice)}, then {said_by(quiz, choice)}."
}

fn conclusion(facts: [Fact]) -> Text { joined(fact_clauses(facts)) }

// A clause can have an "and" of its own, so even two clauses get a comma.
fn joined(clauses: [Text]) -> Text {
  if clauses.size == 1 { return clauses[0] }
  "{clauses[..clauses.size - 1].join(", ")}, and {clauses[clauses.size - 1]}"
}

// Puts evidence into words, in an argument that takes the `supposed` choices to be right.
fn cited(quiz: Quiz, evidence: Evidence, supposed: [Choice]) -> Text {
  would_be = evidence.facts().filter(fact => supposed.any(guess => guess.place == fact.place))
  match evidence {
    :listed(facts) => joined(
      fact_clauses(facts.filter(fact => not would_be.has(fact)))
        + would_be.map(fact => "{question_label(fact.place)} would be {either(fact.letters)}")
    )
    :candidates(span, letters, places) =>
      (if would_be.is_empty() { "" } else { "then " }) + candidates(quiz, span, letters, places)
    :no_such_letter => "there is no such letter"
  }
}

fn candidates(quiz: Quiz, span: Span, letters: Letters, places: [Place]) -> Text {
  subject = if not places.is_empty() {
    "only {places_label(places)}"
  } else if span.size() == quiz.size() {
    "no answer"
  } else {
    "none of {span_label(span)}"
  }

  "{subject} could be {letters_label(letters, places.size > 1)}"
}
