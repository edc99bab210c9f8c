// Divides a puzzle's steps into stages, each of which reaches a new answer. The key has a section
// for each stage.
import ./board { Board, Fact }
import ./letters { Letter, Letters }
import ./progress { cross_out_the_same, is_crossed_out, is_established, is_left_by }
import ./reasoning { all_hold }
import ./steps { Choice, Step }

pub data Stage {
  start: Size,  // It has the steps from `start` up to, but not including, `end`.
  end: Size,
  answers: List<Choice>,  // There's more than one if a single deduction settles several.
  board: Board,           // What's known by its end.
}

// Ends a stage at each step that gives a new answer.
pub fn stages_of(steps: [Step], solution: [Letter]) -> List<Stage> {
  proved require every step in steps { all_hold(step.findings, solution) }
  proved require every place, answer in solution {
    is_established(Fact { place, letters: Letters.only(answer) }, steps, steps.size)
  }

  claim are_in_order(result)
  claim every stage in result { is_faithful(stage, steps, solution) }
  claim every place in 0..solution.size { is_announced(place, result) }

  var done = List<Stage>(), board = Board.blank(solution.size), start: Size = 0
  var before = copy board
  for at, step in steps {
    invariant is_left_by(board, steps, at) and board.allows(solution)
    invariant before.size() == board.size()
    invariant start <= at and start == end_of(done) and are_in_order(done)
    invariant every stage in done { is_faithful(stage, steps, solution) }
    invariant every place in 0..board.size() {
      (before.answer(place) is none and board.answer(place) is none) or is_announced(place, done)
    }

    board.learn_all(step.findings)
    answers = new_answers(before, board)
    if answers.is_empty() { continue }

    done.push(Stage { start, end: at + 1, answers, board })
    start = at + 1
    before = copy board
  }

  done
}

fn new_answers(before: Board, after: Board) -> List<Choice> {
  require before.size() == after.size()
  claim every answer in result {
    answer.place < after.size() and after.answer(answer.place) == answer.letter
  }

  claim every place in 0..after.size() {
    if before.answer(place) is none and after.answer(place) is not none {
      any answer in result { answer.place == place }
    }
  }

  var answers = List<Choice>()
  for place in 0..after.size() {
    if before.answer(place) is none and after.answer(place) is some(letter) {
      answers.push(Choice { place, letter })
    }
  }

  answers
}

spec fn end_of(done: [Stage]) -> Int {
  if done.size == 0 { 0 } else { done[done.size - 1].end }
}

pub spec fn are_in_order(done: [Stage]) -> Bool {
  every at, stage in done {
    stage.start < stage.end and stage.start == if at == 0 { 0 } else { done[at - 1].end }
  }
}

// A stage announces only right answers, and only once its steps have crossed out all the others.
pub spec fn is_faithful(stage: Stage, steps: [Step], solution: [Letter]) -> Bool {
  stage.end <= steps.size
    and stage.board.size() == solution.size
    and is_left_by(stage.board, steps, stage.end)
    and every answer in stage.answers {
      answer.place < solution.size
        and answer.letter == solution[answer.place]
        and every letter: Letter {
          is_crossed_out(answer.place, letter, steps, stage.end) == (letter != answer.letter)
        }
    }
}

pub spec fn is_announced(place: Int, done: [Stage]) -> Bool {
  any stage in done {
    any answer in stage.answers { answer.place == place }
  }
}

// By the end of each stage, `rewritten` has crossed out just what `steps` had.
pub spec fn keeps_stages(rewritten: [Step], steps: [Step], stages: [Stage]) -> Bool {
  every stage in stages { cross_out_the_same(rewritten, steps, stage.end) }
}
