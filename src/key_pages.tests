import ./maker { QuizSize, make }
import ./samples { fact }
import ./svg_reading { labels, words }

test "the pages have every section whole and in order, and nothing runs off the foot" (
  size: QuizSize,
  seed: u64,
) {
  set_time_limit(120s)
  puzzle = make(size, seed)
  pages = draw(puzzle, "an edition")
  for page in pages { expect labels(page).all(label => label.y <= bottom) }

  var unread = pages.map(page => words(page)).join(" ")
  for at, section in key.sections(puzzle) {
    expected = "{at + 1} {section.heading()} {section.paragraphs.join(" ")}"
    unread = unread.cut_text(expected).1 else panic("the key lacks: {expected}")
  }
}

test "the first page begins with the answers in the sheet's order" {
  puzzle = make(10, 1)
  expected = List.filled_by(10, place => "{place + 1} {puzzle.answers[place].text}").join(" ")
  expect words(draw(puzzle, "an edition")[0]).contains(expected)
}

test "a board's picture tells what's new from what's old" {
  before = Board.knowing(3, [fact(0, "A"), fact(1, "BC")])
  after = Board.knowing(3, [fact(0, "A"), fact(1, "B")])
  expect mark(before, after, 0, :a) == :old_answer and mark(before, after, 0, :b) == :blank
  expect mark(before, after, 1, :b) == :new_answer and mark(before, after, 1, :c) == :just_ruled_out
  expect mark(before, after, 2, :d) == :open
}
