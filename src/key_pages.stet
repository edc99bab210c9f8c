// Draws the key, on as many pages as it takes. Beside each section is the board as it then stands.
import markup
import ./board { Board }
import ./drawing {
  Font, accent, bottom_edge, box, circle, content_width, faint, hairline, ink, line, margin, paper,
  right_edge, text, wash,
}
import ./key { Section }
import ./letters { Letter, letter_count }
import ./number_row { NumberRow }
import ./puzzles { Puzzle }

const top = 110
const answer_strip_height = 44
const summary_height = 76  // This takes in the strip, and the note below it.
const indent = 32
const line_height = 14
const paragraph_gap = 3
const heading_gap = 11
const heading_line_height = 17
const picture_top = 15
const body = Font { size: 11 }
const headline = Font { size: 14, weight: :bold }

const max_cell_size = 10

// A long quiz's cells shrink to fit this, which leaves over half of the page's width for the words.
const max_grid_width = 240

// The grid's letters stand in this gap, and it keeps the words clear of them.
const gap_before_grid = 28

pub fn draw(puzzle: Puzzle, caption: Str) -> List<Text> {
  var pages = List<List<Html>>(), parts = summary(puzzle.answers), y = top + summary_height
  var before = Board.blank(puzzle.quiz.size())
  for at, section in key.sections(puzzle) {
    height = section_height(section)
    if y + height > bottom_edge {
      pages.push(replace(edit parts, []))
      y = top
    } else {
      parts.push(line(margin, y, right_edge, y, hairline))
    }

    parts += explanation(at + 1, section, y)
    parts += board_picture(before, section.board, y + picture_top)
    before = section.board
    y += height
  }

  pages.push(parts)
  List.filled_by(pages.size, at => {
    page_number = if pages.size > 1 { ", page {at + 1} of {pages.size}" } else { "" }
    drawing.page("The key to {caption}{page_number}", pages[at])
  })
}

// The answers in the sheet's order, for marking, and a note on how to read the boards.
fn summary(answers: [Letter]) -> List<Html> {
  row = NumberRow(answers.size)
  var parts: List<Html> = [box(margin, top, content_width, answer_strip_height, wash, wash)]
  for place, answer in answers {
    x = row.middle_of(place)
    parts.push(row.number(place, top + 16))
    parts.push(text(x, top + 36, Font { size: 16, weight: :bold, anchor: :middle }, answer.text))
  }

  note = "Each grid shows the choices that are left. Red marks a new answer, and a cross marks a choice that has just been ruled out."
  parts.push(text(margin, top + 64, Font { size: 11, color: faint }, note))
  parts
}

fn cell_size(quiz_size: Size) -> Int { min(max_cell_size, max_grid_width / quiz_size) }

fn board_left(quiz_size: Size) -> Int { right_edge - quiz_size * cell_size(quiz_size) }

fn words_width(section: Section) -> Int {
  board_left(section.board.size()) - gap_before_grid - margin - indent
}

fn wrapped_heading(section: Section) -> List<Text> {
  drawing.wrap(section.heading(), headline, words_width(section))
}

fn wrapped_paragraphs(section: Section) -> List<List<Text>> {
  section.paragraphs.map(paragraph => drawing.wrap(paragraph, body, words_width(section)))
}

fn heading_height(section: Section) -> Int {
  heading_gap + wrapped_heading(section).size * heading_line_height
}

fn section_height(section: Section) -> Int {
  words = wrapped_paragraphs(section).sum(lines => lines.size * line_height + paragraph_gap)
  picture = picture_top + letter_count * cell_size(section.board.size())
  max(heading_height(section) + words, picture) + 5
}

fn explanation(number: Int, section: Section, section_top: Int) -> List<Html> {
  var parts: List<Html> = [
    circle(margin + 11, section_top + 17, 11, accent, accent),
    text(
      margin + 11,
      section_top + 21,
      Font { size: 12, color: paper, weight: :bold, anchor: :middle },
      "{number}",
    ),
  ]

  for row, words in wrapped_heading(section) {
    parts.push(text(margin + indent, section_top + 22 + row * heading_line_height, headline, words))
  }

  var y = section_top + heading_height(section) + body.size + 1
  for lines in wrapped_paragraphs(section) {
    parts.push(circle(margin + indent - 9, y - 4, 1, faint, faint))
    for words in lines {
      parts.push(text(margin + indent, y, body, words))
      y += line_height
    }

    y += paragraph_gap
  }

  parts
}

// What a cell of a board's picture shows.
type Mark = open | old_answer | new_answer | just_ruled_out | blank

fn mark(before: Board, after: Board, place: Size, letter: Letter) -> Mark {
  if not before.possible[place].has(letter) { return :blank }
  if not after.possible[place].has(letter) { return :just_ruled_out }
  if after.answer(place) is none { return :open }
  if before.answer(place) is none { :new_answer } else { :old_answer }
}

// Draws a column for each question, and a row for each letter.
fn board_picture(before: Board, after: Board, grid_top: Int) -> List<Html> {
  cell = cell_size(after.size())
  half = cell / 2
  left = board_left(after.size())
  small = Font { size: 7, color: faint, anchor: :middle }
  var parts = List<Html>()
  for row, letter in Letter.all {
    parts.push(text(left - 7, grid_top + row * cell + half + 3, small, letter.text))
  }

  for place in 0..after.size() {
    x = left + place * cell + half

    // Two digits need a wide cell, so a large board numbers only every other column.
    if cell >= 10 or place % 2 == 0 { parts.push(text(x, grid_top - 3, small, "{place + 1}")) }
    if place % 2 == 0 {
      parts.push(box(x - half, grid_top, cell, letter_count * cell, wash, "none"))
    }

    for row, letter in Letter.all {
      y = grid_top + row * cell + half
      match mark(before, after, place, letter) {
        :open => parts.push(circle(x, y, 2, paper, faint))
        :old_answer => parts.push(circle(x, y, half - 2, ink, ink))
        :new_answer => parts.push(circle(x, y, half - 1, accent, accent))
        :just_ruled_out => parts += [
          line(x - 2, y - 2, x + 2, y + 2, accent),
          line(x - 2, y + 2, x + 2, y - 2, accent),
        ]
        :blank => {}
      }
    }
  }

  parts
}
