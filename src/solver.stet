// Solves a quiz as a person would: one answer at a time, by the shortest route that's in sight.
import ./board { Board, Fact }
import ./deductions { available_steps }
import ./letters { Letters }
import ./questions { Quiz }
import ./steps { Step, has_no_look_ahead }

// A quiz counts as stuck if its next answer would take more deductions than this.
pub const max_steps_per_answer = 6

// How many times to look over the whole quiz in search of the next answer.
const max_sweeps = 3

pub data Attempt {
  steps: List<Step>,
  board: Board,    // What the steps establish.
  near_miss: Int,  // How many more choices were crossed out on the way to getting stuck.
}

// Where in a key there may be a look-ahead.
pub type LookAheadPolicy = anywhere | after_first_answer | nowhere

fn LookAheadPolicy.are_allowed_on(self, board: Board) -> Bool {
  match self {
    :anywhere => true
    :after_first_answer => board.open_places().size < board.size()
    :nowhere => false
  }
}

pub fn solve(quiz: Quiz, policy: LookAheadPolicy = :anywhere) -> Attempt {
  claim if policy == :nowhere { has_no_look_ahead(result.steps) }

  var board = Board.blank(quiz.size()), steps = List<Step>()
  loop {
    (leads, explored) = explore(quiz, board, policy.are_allowed_on(board))
    route = shortest_route(board, leads, explored) else return Attempt {
      steps,
      near_miss: board.choices_left() - explored.choices_left(),
      board,
    }

    open = board.open_places()
    for step in take route {
      findings = step.findings.filter(finding => not board.knows(finding))
      board.learn_all(findings)
      steps.push(Step { ..step, findings })

      // A step may find more than the route asked of it, and so reach an answer early.
      if board.open_places() != open { break }
    }
  }
}

// Makes every deduction in sight until some question is settled. Returns them in order, with the
// board that they leave.
fn explore(quiz: Quiz, board: Board, may_look_ahead: Bool) -> (List<Step>, Board) {
  claim may_look_ahead or has_no_look_ahead(result.0)

  var explored = copy board, leads = List<Step>()
  for _ in 0..max_sweeps {
    lead_count = leads.size
    for step in take available_steps(quiz, explored) {
      if step.is_look_ahead() and not may_look_ahead { continue }
      if step.findings.all(finding => explored.knows(finding)) { continue }
      explored.learn_all(step.findings)
      leads.push(step)
    }

    if leads.size == lead_count or explored.open_places() != board.open_places() { break }
  }

  (leads, explored)
}

// Returns the fewest leads that settle one more question, if a person could be asked to find them.
fn shortest_route(board: Board, leads: [Step], explored: Board) -> List<Step>? {
  claim if has_no_look_ahead(leads) and result is some(found) { has_no_look_ahead(found) }

  settled = board.open_places().filter(place => explored.answer(place) is not none)
  routes =
    settled.map(place => route_to(Fact { place, letters: explored.possible[place] }, board, leads))
  route = try routes.min_by(route => route.size)
  if route.size > max_steps_per_answer { return none }
  route.map(at => leads[at])
}

// Works back from `goal`, and returns the positions of just those leads that it depends on.
fn route_to(goal: Fact, board: Board, leads: [Step]) -> List<Size> {
  // For each question, the letters that are on the board and that a lead has to cross out.
  var owed = List.filled(board.size(), Letters.empty()), route = List<Size>()
  add_owed(edit owed, board, goal)
  for at, lead in reverse leads {
    if lead.findings.all(finding => owed[finding.place].is_within(finding.letters)) { continue }
    for finding in lead.findings {
      owed[finding.place] = owed[finding.place].intersection(finding.letters)
    }

    for given in lead.givens() { add_owed(edit owed, board, given) }
    route.push(at)
  }

  route.reversed()
}

fn add_owed(edit owed: List<Letters>, board: Board, fact: Fact) {
  in_the_way = board.possible[fact.place].intersection(fact.letters.complement())
  owed[fact.place] = owed[fact.place].union(in_the_way)
}
