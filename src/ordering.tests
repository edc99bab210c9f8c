// The tests of the key's order, from one stage's steps to the whole keys of key_making.stet.
import ./board { Fact }
import ./key { Section, sections }
import ./maker { QuizSize, as_solved, make }
import ./puzzles { recertify }
import ./rating { Level }
import ./samples { choice, fact, look_ahead, rejection, small_puzzle, small_steps }

// One stage of made-up steps.

// These both cross out A for the question at `place`. Only what they cite and find matters here.
fn plain(place: Size, cited: [Fact] = []) -> Step { rejection(fact(place, "A"), :listed(cited)) }

fn looking_ahead(place: Size) -> Step { look_ahead(choice(place, :a), choice(9, :a), :listed([])) }

fn not_a(place: Size) -> Fact { fact(place, "BCDE") }

fn order_of(steps: [Step], known: [Fact] = []) -> List<Size> {
  plain_first(steps, Board.knowing(10, known)).map(step => step.first_place())
}

test "plain steps go first, and each kind keeps its order" {
  expect order_of([looking_ahead(0), plain(1), looking_ahead(2), plain(3, [not_a(1)])])
    == [1, 3, 0, 2]
}

test "steps that are all of one kind, or have their look-aheads last, stay as they are" {
  expect order_of([]) == []
  expect order_of([plain(1), plain(0)]) == [1, 0]
  expect order_of([looking_ahead(1), looking_ahead(0)]) == [1, 0]
  expect order_of([plain(1), looking_ahead(0)]) == [1, 0]
}

test "a look-ahead stays just ahead of the first plain step that needs it, and the rest go last" {
  expect order_of([looking_ahead(0), looking_ahead(1), plain(2), plain(3, [not_a(0)]), plain(4)])
    == [2, 0, 3, 4, 1]
}

test "a look-ahead that's needed keeps the earlier ones ahead of it" {
  expect order_of([looking_ahead(0), looking_ahead(1), plain(2, [not_a(1)])]) == [0, 1, 2]
}

test "what an earlier section established holds no look-ahead back" {
  expect order_of([looking_ahead(0), plain(1, [not_a(2)])], [not_a(2)]) == [1, 0]
}

// Whole keys.

test "a plain deduction stays behind the look-ahead that it needs, and passes the others" {
  expect sections(make(5, 14))[0].paragraphs.map(paragraph => paragraph.cut(',').0)
    == ["If Q4 is B", "If Q4 is E", "Q4 is A", "If Q5 is A", "If Q5 is E"]
}

// The first of these crosses out what the third supposes, and passes it only once it's plain
// itself.
test "a look-ahead is cut short if another that's cut short moves ahead of it" {
  expect sections(make(5, 15))[0].paragraphs[2..5] == [
    "If Q3 is A, then the first A is Q1. But Q1 is not A. So Q3 is not A.",
    "If Q4 is B, then exactly 3 of Q1–Q4 are A. But then among Q1–Q4, only Q2 could be A. So Q4 is not B.",
    "If Q1 is D, then the last A is Q3. But Q3 is not A. So Q1 is not D.",
  ]
}

// The sheet's hint names the question that the key starts from, and a sheet mustn't change.
test "cutting look-aheads short doesn't change the key's opening" (seed: u64) {
  set_time_limit(120s)
  made = make(6, seed)
  solved = as_solved(made)
  expect made.steps[0].first_place()
    == look_aheads_last(6, solved.steps, solved.stages)[0].first_place()
}

// What a "could be" names depends on where its paragraph stands.
fn without_candidates(paragraph: Str) -> Text {
  paragraph.split_text(". ").filter(sentence => not sentence.contains("could be")).join(". ")
}

// Splits a section's words into its plain paragraphs, its look-aheads and its closing sentence.
fn parts_of(section: Section) -> (List<Text>, List<Text>, Text?) {
  (body, closing) = section.paragraphs.join("\n").cut_text(" That leaves ")
  paragraphs = body.lines().map(line => without_candidates(line))
  (
    paragraphs.filter(paragraph => not paragraph.contains(". If ")),
    paragraphs.filter(paragraph => paragraph.contains(". If ")),
    closing.map(words => "{words}"),
  )
}

// Returns the plain form of "If Q2 is B, then Q4 is E. If Q4 is E, then… So Q2 is not B."
fn put_plainly(look_ahead: Str) -> Text {
  sentences = look_ahead.split_text(". ").list()
  supposed = sentences[1].trim_prefix("If ").cut(',').0
  "{sentences[0]}. But {supposed.replace(" is ", " is not ")}. {sentences[sentences.size - 1]}"
}

fn expect_only_restated(size: QuizSize, seed: u64, level: Level?) {
  puzzle = make(size, seed, level)
  solved = sections(as_solved(puzzle, level))
  written = sections(puzzle)
  expect written.map(section => (section.heading(), section.board))
    == solved.map(section => (section.heading(), section.board))

  for at, section in written {
    (plain, look_aheads, closing) = parts_of(section)
    (solved_plain, solved_look_aheads, solved_closing) = parts_of(solved[at])
    expect closing == solved_closing
    expect plain.filter(words => solved_plain.has(words)) == solved_plain
    expect look_aheads == solved_look_aheads.filter(words => look_aheads.has(words))

    shortened = solved_look_aheads.filter(words => not look_aheads.has(words))
    expect plain.filter(words => not solved_plain.has(words)).sorted()
      == shortened.map(words => put_plainly(words)).sorted()
  }
}

test "the key has the solver's headings, boards, closing sentences and paragraphs, some cut short" (
  size: QuizSize,
  seed: u64,
  level: Level?,
) {
  set_time_limit(120s)
  expect_only_restated(size, seed, level)
}

// Sections that run on past their answer. Only about one key in 40,000 has one.

test "a section that runs on past its answer ends with the closing sentence, if it needs one" {
  // Steps 3 and 4 give the first two answers, and each trades places with a step about Q3.
  steps = small_steps()
  answers_last = [0, 1, 2, 5, 3, 6, 4, 7, 8].map(at => steps[at])
  moved = [0, 1, 2, 3, 5, 4, 6, 7, 8].map(at => steps[at])
  written = sections(recertify(small_puzzle(answers_last), moved))
  expect written[0].paragraphs[3].ends_with("So Q1 is not E.")
  expect written[0].paragraphs[4].ends_with("So Q3 is not A. That leaves C for Q1.")
  expect written[1].paragraphs == [
    "Q1 is C, which says that Q2 is A.",
    "If Q3 is B, then exactly 3 answers are A. But Q3 would be B. So Q3 is not B.",
  ]
}

// Checks the key of a quiz without a level, and returns the last paragraph of one section.
fn last_paragraph(size: QuizSize, seed: u64, section: Size) -> Text {
  expect_only_restated(size, seed, none)
  sections(make(size, seed))[section].paragraphs.last() else panic("the section is empty")
}

test "a look-ahead that moves past a section's answer stays in that section" {
  expect last_paragraph(5, 152, section: 1).ends_with(
    "If Q3 is C, then exactly 3 answers are C. But then only Q3 could be C. So Q5 is not D."
  )
}

test "a look-ahead that moves past a section's answer stays there once it's cut short" {
  expect last_paragraph(7, 5896, section: 2)
    .ends_with("If Q3 is C, then the last C is Q6. But Q6 is not C. So Q3 is not C.")
}
