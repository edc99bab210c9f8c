// A finished puzzle. `certify` and `recertify` are the only ways to get one, so whatever is printed
// has passed their check.
import ./board { Board, Fact }
import ./letters { Letter, Letters }
import ./progress { is_established }
import ./questions { Quiz }
import ./reasoning { all_hold, follows, is_sound, is_well_argued }
import ./stages { Stage, are_in_order, is_announced, is_faithful, keeps_stages, stages_of }
import ./steps { Step }

pub type Puzzle {
  pub readonly quiz: Quiz,
  pub readonly answers: List<Letter>,
  pub readonly steps: List<Step>,
  pub readonly stages: List<Stage>,
}
  // There's exactly one way to get every question right.
  claim @quiz.is_consistent(@answers)
  claim every other: List<Letter> {
    if @quiz.is_consistent(other) { other == @answers }
  }
  // Under it, each question has exactly one true choice.
  claim are_only_true_choices(@answers, @quiz)
  // No step uses anything before it's established.
  claim every at, step in @steps {
    every given in step.givens() { is_established(given, @steps, at) }
  }
  // Each follows from what it uses and the questions that it quotes, without the rest of the quiz.
  claim every step in @steps { follows(@quiz, step) }
  claim every step in @steps { is_well_argued(@quiz, step) }
  // Whatever a step states about the answers, it either supposes or has had established.
  claim every at, step in @steps { states_only_established(step, @steps, at) }
  // No step crosses out a right answer.
  claim every step in @steps { all_hold(step.findings, @answers) }
  // The steps reach every answer.
  claim every place, answer in @answers {
    is_established(Fact { place, letters: Letters.only(answer) }, @steps, @steps.size)
  }
  // The first step crosses out a choice with nothing known.
  claim @steps.size > 0 and @steps[0].givens().is_empty()
  claim any finding in @steps[0].findings {
    any letter: Letter { not finding.letters.has(letter) }
  }
  // The stages take the steps in order, from the first, and skip none on the way.
  claim are_in_order(@stages)
  claim every stage in @stages { is_faithful(stage, @steps, @answers) }
  // Every question gets its answer.
  claim every place in 0..@quiz.size() { is_announced(place, @stages) }

spec fn are_only_true_choices(answers: [Letter], quiz: Quiz) -> Bool {
  answers.size == quiz.size() and every place, question in quiz.questions {
    every letter: Letter {
      question.is_true(place, letter, answers) == (letter == answers[place])
    }
  }
}

// This goes by the argument, which the key's words are made from, and not by `Step.givens`.
spec fn states_only_established(step: Step, steps: [Step], count: Int) -> Bool {
  match step.argument {
    :outright(source) => is_established(source, steps, count)
    :no_slack(choice, evidence) => is_established(choice.fact(), steps, count)
      and every fact in evidence.facts() { is_established(fact, steps, count) }
    :rejection(choices, evidence) => every fact in evidence.facts() {
      choices.implies(fact) or is_established(fact, steps, count)
    }
    :look_ahead(choice, forced, evidence) => every fact in evidence.facts() {
      choice.fact().implies(fact)
        or forced.fact().implies(fact)
        or is_established(fact, steps, count)
    }
  }
}

// Reports whether a step crosses something out with nothing to go on.
fn is_opening(step: Step) -> Bool {
  step.givens().is_empty() and step.findings.any(finding => finding.letters != Letters.full())
}

// Reports whether each question's answer is a true choice, and its only one.
fn has_one_true_choice_each(quiz: Quiz, answers: [Letter]) -> Bool {
  claim if result {
    quiz.is_consistent(answers) and are_only_true_choices(answers, quiz)
  }

  answers.size == quiz.size() and every place in 0..quiz.size() {
    Letter.all.all(
      letter => quiz.questions[place].is_true(place, letter, answers) == (letter == answers[place])
    )
  }
}

pub type Flaw =
  | not_one_true_choice
  | no_opening
  | used_too_early(step: Size)
  | does_not_follow(step: Size)
  | unfinished

// Follows the steps from a blank board, and returns the board that they leave.
fn replay(quiz: Quiz, steps: [Step]) -> Board {
  claim if succeeds {
    result.size() == quiz.size()
      and (every at, step in steps {
        every given in step.givens() { is_established(given, steps, at) }
      })
      and (every step in steps { follows(quiz, step) and is_well_argued(quiz, step) })
      and (every at, step in steps { states_only_established(step, steps, at) })
      and (every step in steps { spares_solutions(step, quiz) })
      and keeps_solutions(result, quiz)
      and is_explained(result, steps, steps.size)
  }

  var board = Board.blank(quiz.size())
  for at, step in steps {
    invariant keeps_solutions(board, quiz) and is_explained(board, steps, at)

    if not step.givens().all(given => board.knows(given)) { fail Flaw.used_too_early(at) }
    if not is_sound(quiz, step) { fail Flaw.does_not_follow(at) }
    board.learn_all(step.findings)
  }

  board
}

spec fn spares_solutions(step: Step, quiz: Quiz) -> Bool {
  every answers: List<Letter> {
    if quiz.is_consistent(answers) { all_hold(step.findings, answers) }
  }
}

spec fn keeps_solutions(board: Board, quiz: Quiz) -> Bool {
  every answers: List<Letter> {
    if quiz.is_consistent(answers) { board.allows(answers) }
  }
}

// Whatever is missing from the board was crossed out by one of the first `count` steps.
spec fn is_explained(board: Board, steps: [Step], count: Int) -> Bool {
  every place, left in board.possible {
    is_established(Fact { place, letters: left }, steps, count)
  }
}

// Fails with the first flaw that it finds, if these don't make a fair puzzle.
fn check(quiz: Quiz, answers: [Letter], steps: [Step]) {
  if not has_one_true_choice_each(quiz, answers) { fail Flaw.not_one_true_choice }
  if steps.is_empty() or not is_opening(steps[0]) { fail Flaw.no_opening }

  board = replay(quiz, steps)
  if board.possible != answers.map(answer => Letters.only(answer)) { fail Flaw.unfinished }
}

// Checks a puzzle, and divides its steps into stages.
pub fn certify(take quiz: Quiz, take answers: List<Letter>, take steps: List<Step>) -> Puzzle {
  claim if succeeds { result.quiz == old quiz and result.answers == old answers }
  claim if succeeds { result.steps == old steps }

  check(quiz, answers, steps)
  stages = stages_of(steps, answers)
  Puzzle { quiz, answers, steps, stages }
}

// Checks a puzzle again, with steps that have been rewritten or moved within their stages. It keeps
// those stages, so one may now go on past the step that gives its answer.
pub fn recertify(take puzzle: Puzzle, take steps: List<Step>) -> Puzzle {
  proved require keeps_stages(steps, puzzle.steps, puzzle.stages)
  claim if succeeds {
    result.quiz == (old puzzle).quiz and result.answers == (old puzzle).answers
  }

  claim if succeeds {
    result.steps == old steps and result.stages == (old puzzle).stages
  }

  check(puzzle.quiz, puzzle.answers, steps)
  Puzzle { ..puzzle, steps }
}
