// Divides a puzzle's steps into stages, each of which reaches a new answer.
import ./board { Board }
import ./letters { Letter }
import ./progress { is_crossed_out, is_left_by }
import ./puzzles { Puzzle }
import ./steps { Choice }

pub data Stage {
  start: Size,  // It has the steps from `start` up to, but not including, `end`.
  end: Size,
  answers: List<Choice>,  // There's more than one if a single deduction settles several.
  board: Board,           // What's known by its end.
}

pub fn stages(puzzle: Puzzle) -> List<Stage> {
  // The stages take the steps in order, from the first, and skip none on the way.
  claim are_in_order(result)
  claim every stage in result { is_faithful(stage, puzzle) }

  // Every question gets its answer.
  claim every place in 0..puzzle.quiz.size() { is_announced(place, result) }

  var done = List<Stage>(), board = Board.blank(puzzle.quiz.size()), start: Size = 0
  var before = copy board
  for at, step in puzzle.steps {
    invariant is_left_by(board, puzzle.steps, at) and board.allows(puzzle.answers)
    invariant before.size() == board.size()
    invariant start <= at and start == end_of(done) and are_in_order(done)
    invariant every stage in done { is_faithful(stage, puzzle) }
    invariant every place in 0..before.size() {
      before.answer(place) is none or is_announced(place, done)
    }

    board.learn_all(step.findings)
    if puzzle.steps.get(at + 1) is some(next) and next.continues_stage { continue }
    answers = new_answers(before, board)
    if answers.is_empty() { continue }

    done.push(Stage { start, end: at + 1, answers, board })
    start = at + 1
    before = copy board
  }

  done
}

fn new_answers(before: Board, after: Board) -> List<Choice> {
  require before.size() == after.size()
  claim every answer in result {
    answer.place < after.size() and after.answer(answer.place) == answer.letter
  }

  claim every place in 0..after.size() {
    if before.answer(place) is none and after.answer(place) is not none {
      any answer in result { answer.place == place }
    }
  }

  var answers = List<Choice>()
  for place in 0..after.size() {
    if before.answer(place) is none and after.answer(place) is some(letter) {
      answers.push(Choice { place, letter })
    }
  }

  answers
}

spec fn end_of(done: [Stage]) -> Int {
  if done.size == 0 { 0 } else { done[done.size - 1].end }
}

spec fn are_in_order(done: [Stage]) -> Bool {
  every at, stage in done {
    stage.start < stage.end and stage.start == if at == 0 { 0 } else { done[at - 1].end }
  }
}

// A stage announces only right answers, and only once its steps have crossed out all the others.
spec fn is_faithful(stage: Stage, puzzle: Puzzle) -> Bool {
  stage.end <= puzzle.steps.size
    and stage.board.size() == puzzle.quiz.size()
    and is_left_by(stage.board, puzzle.steps, stage.end)
    and every answer in stage.answers {
      answer.place < puzzle.answers.size
        and answer.letter == puzzle.answers[answer.place]
        and every letter: Letter {
          is_crossed_out(answer.place, letter, puzzle.steps, stage.end) == (letter != answer.letter)
        }
    }
}

spec fn is_announced(place: Int, done: [Stage]) -> Bool {
  any stage in done {
    any answer in stage.answers { answer.place == place }
  }
}
