import ./grid_reading { Grid, grids }
import ./letters { Letters }
import ./maker { QuizSize, make }
import ./page_fit { misfits }
import ./samples { fact, small_puzzle }
import ./sheet_page
import ./steps { Choice }
import ./svg_reading { labels, words }

test "the pages have every section whole and in order, and no text is out of place" (
  size: QuizSize,
  seed: u64,
) {
  set_time_limit(120s)
  puzzle = make(size, seed)
  pages = draw(puzzle, "an edition")
  for page in pages {
    expect labels(page).all(label => label.y <= bottom_edge)
    expect misfits(page) == []
  }

  var unread = pages.map(page => words(page)).join(" ")
  for at, section in key.sections(puzzle) {
    expected = "{at + 1} {section.heading()} {section.paragraphs.join(" ")}"
    unread = unread.cut_text(expected).1 else panic("the key lacks: {expected}")
  }
}

test "a heading that gives many answers keeps clear of its grid and its paragraphs" {
  board = Board.blank(30)
  section = Section {
    answers: List.filled_by(each(1..=12), at => Choice {
      place: 2 * at + 7,
      letter: Letter.all[at % 3],
    }),
    paragraphs: List.filled(3, "So it is."),
    board,
  }

  page =
    drawing.page("", explanation(1, section, top) + board_picture(board, board, top + picture_top))
  expect misfits(page) == []
  expect words(page).contains(section.heading())
  expect labels(page).all(label => label.y < top + section_height(section))
}

test "the longest seed fits beside the title" {
  for page in draw(make(30, 1), "30 questions, seed 18446744073709551615") {
    expect misfits(page) == []
  }
}

test "each level fits beside the title, whole, with a seed of any length" {
  set_time_limit(120s)
  puzzle = make(15, 1)
  for level in ["easy", "medium", "hard"] {
    for digits in 1..=20 {
      caption = "30 questions, seed {"8".repeat(digits)}, level {level}"
      for page in [sheet_page.draw(puzzle, caption)] + draw(puzzle, caption) {
        expect misfits(page) == [] and words(page).contains(caption)
      }
    }
  }
}

test "the first page begins with the answers in the sheet's order" {
  puzzle = make(10, 1)
  expected = List.filled_by(10, place => "{place + 1} {puzzle.answers[place].text}").join(" ")
  expect words(draw(puzzle, "an edition")[0]).contains(expected)
}

test "each answer at the top stands under its question's number" {
  size = QuizSize(each(5, 17, 30))
  puzzle = make(size, 1)
  summary =
    labels(draw(puzzle, "an edition")[0]).filter(label => top < label.y < top + answer_strip_height)
  for place, answer in puzzle.answers {
    number = summary.first_where(label => label.words == "{place + 1}") else panic("no number")
    expect summary
        .filter(label => label.x == number.x and label.y > number.y)
        .map(label => label.words)
      == [answer.text]
  }
}

test "the small quiz's grids" {
  puzzle = small_puzzle()
  expect grids(draw(puzzle, "an edition")[0], 3) == [
    Grid { heading: "Q1 is C", columns: ["xx@xx", "ooooo", "ooooo"] },
    Grid { heading: "Q2 is A", columns: ["..#..", "@xxxx", "ooooo"] },
    Grid { heading: "Q3 is D", columns: ["..#..", "#....", "xxx@x"] },
  ]
}

// Returns the marks for a question whose possible letters have gone from `before` to `after`.
fn expected_column(before: [Letter], after: [Letter]) -> Text {
  kept = if after.size > 1 { "o" } else if before.size > 1 { "@" } else { "#" }
  Letter.all
    .map(letter => if after.has(letter) { kept } else if before.has(letter) { "x" } else { "." })
    .join("")
}

fn expect_true_grids(size: QuizSize, seed: u64) {
  puzzle = make(size, seed)
  var expected = List<Grid>(), before = List.filled(size, Letters.full().list())
  for section in key.sections(puzzle) {
    after = section.board.possible.map(left => left.list())
    columns = List.filled_by(size, place => expected_column(before[place], after[place]))
    expected.push(Grid { heading: section.heading(), columns })
    before = after
  }

  expect draw(puzzle, "an edition").flat_map(page => grids(page, size)) == expected
}

test "the grid beside each section has every mark in its own cell" (size: QuizSize, seed: u64) {
  set_time_limit(120s)
  expect_true_grids(size, seed)
}

test "the grids are right at each size of cell" {
  set_time_limit(120s)
  expect_true_grids(QuizSize(each(24, 25, 27, 30)), 1)
}

test "a board's picture tells what's new from what's old" {
  before = Board.knowing(3, [fact(0, "A"), fact(1, "BC")])
  after = Board.knowing(3, [fact(0, "A"), fact(1, "B")])
  expect mark(before, after, 0, :a) == :old_answer and mark(before, after, 0, :b) == :blank
  expect mark(before, after, 1, :b) == :new_answer and mark(before, after, 1, :c) == :just_ruled_out
  expect mark(before, after, 2, :d) == :open
}
