import ./samples { answers_of, choice, fact, look_ahead, rejection, small_quiz }
import ./steps { Evidence }

// This answer to Q1 forces one to Q2, which says that Q1 is something else.
fn against_q1(letter: Letter, forced: Letter) -> Step {
  look_ahead(choice(0, letter), choice(1, forced), :listed([choice(0, letter).fact()]))
}

// Solves the small quiz by hand.
fn solution() -> List<Step> {
  counted: Evidence = :listed([fact(0, "C"), fact(1, "A")])
  [
    against_q1(:a, :b),
    against_q1(:b, :c),
    against_q1(:d, :e),
    against_q1(:e, :d),
    Step { argument: :outright(fact(0, "C")), findings: [fact(1, "A")] },
    rejection(fact(2, "ABCE"), counted),
  ]
}

test "a quiz with a full explanation is certified" {
  expect certify(small_quiz(), answers_of("CAD"), solution()).answers == answers_of("CAD")
}

test "wrong or missing answers are refused" {
  expect certify(
    small_quiz(),
    answers_of(each("CAE", "CA", "")),
    solution(),
  ) fails :not_one_true_choice
}

test "a second true choice is refused, even beside the right one" {
  var questions = small_quiz().questions
  questions[2] = :pick(:letter(:a), [0, 2, 0, 1, 1])
  expect certify(Quiz { questions }, answers_of("CAD"), solution()) fails :not_one_true_choice
}

test "an explanation has to open with nothing known" {
  expect certify(small_quiz(), answers_of("CAD"), solution()[each(4, 6)..]) fails :no_opening
}

test "an answer can't be used before it's established" {
  var steps = solution()
  steps.swap(3, 4)
  expect certify(small_quiz(), answers_of("CAD"), steps) fails :used_too_early(3)
}

test "a step can't find more than follows from it" {
  var steps = solution()
  steps[1].findings.push(fact(2, "D"))  // This is so, but nothing known yet shows it.
  expect certify(small_quiz(), answers_of("CAD"), steps) fails :does_not_follow(1)
}

test "an explanation has to reach every answer" {
  expect certify(small_quiz(), answers_of("CAD"), solution()[..5]) fails :unfinished
}

test "a rewritten step is checked again, though it crosses out what it did before" {
  var steps = solution()
  steps[1].argument = steps[0].argument
  solved = certify(small_quiz(), answers_of("CAD"), solution())
  expect recertify(solved, steps) fails :does_not_follow(1)
}
