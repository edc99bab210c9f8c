// Draws the sheet: the questions, a grid to work in, and a hint at where to start.
import markup
import ./drawing {
  Font, accent, bottom_edge, box, circle, content_width, faint, hairline, line, margin, paper,
  right_edge, text, wash,
}
import ./letters { Letter, letter_count }
import ./number_row { NumberRow }
import ./puzzles { Puzzle }
import ./questions { Place, Quiz, Span }
import ./wording { choice_label, instructions, prompt, question_label }

const questions_top = 160
const questions_bottom = 946
const column_gap = 22
const half_width = (content_width - column_gap) / 2  // Each of two columns is this wide.
const max_in_one_column = 15

// The sizes of a question's parts, which are smaller when there are two columns.
data Scale { font_size: Int, line_height: Int, indent: Int, bubble_radius: Int, choice_width: Int }

const roomy = Scale {
  font_size: 15,
  line_height: 19,
  indent: 46,
  bubble_radius: 10,
  choice_width: 112,
}

const compact = Scale {
  font_size: 12,
  line_height: 14,
  indent: 32,
  bubble_radius: 7,
  choice_width: 60,
}

pub fn draw(puzzle: Puzzle, caption: Str) -> Text {
  quiz = puzzle.quiz
  var parts = List<Html>()
  for row, sentence in instructions {
    parts.push(text(margin, 120 + 19 * row, Font { size: 13, color: faint }, sentence))
  }

  if quiz.size() <= max_in_one_column {
    parts += column(quiz, Span { start: 0, end: quiz.size() }, margin, content_width, roomy)
  } else {
    split = quiz.size().ceil_div(2)
    second_left = right_edge - half_width
    parts += column(quiz, Span { start: 0, end: split }, margin, half_width, compact)
    parts += column(quiz, Span { start: split, end: quiz.size() }, second_left, half_width, compact)
  }

  parts += working_grid(quiz.size())
  parts.push(upside_down_hint(puzzle.steps[0].first_place()))
  drawing.page(caption, parts)
}

// Spreads the questions down the page, with the same space around each.
fn column(quiz: Quiz, span: Span, x: Int, width: Int, scale: Scale) -> List<Html> {
  font = Font { size: scale.font_size }
  prompts = span.places().map(
    place => drawing.wrap(
      prompt(quiz.questions[place], place, quiz.size()),
      font,
      width - scale.indent,
    )
  )
  choices_height = 2 * scale.bubble_radius + scale.line_height / 6
  needed = prompts.sum(lines => lines.size * scale.line_height + choices_height)
  spacing = (questions_bottom - questions_top - needed) / span.size()

  var parts = List<Html>(), y = questions_top
  for at, lines in prompts {
    place = span.start + at
    if at > 0 { parts.push(line(x, y, x + width, y, wash)) }
    y += spacing / 2
    parts.push(
      text(
        x,
        y + font.size - 1,
        Font { ..font, color: accent, weight: :bold },
        question_label(place),
      )
    )
    for words in lines {
      parts.push(text(x + scale.indent, y + font.size - 1, font, words))
      y += scale.line_height
    }

    y += choices_height
    parts += choices(quiz, place, x + scale.indent, y - scale.bubble_radius, scale)
    y += spacing - spacing / 2
  }

  parts
}

fn choices(quiz: Quiz, place: Place, left: Int, middle: Int, scale: Scale) -> List<Html> {
  radius = scale.bubble_radius
  in_bubble = Font { size: radius + 2, color: faint, anchor: :middle }
  beside = Font { size: scale.font_size, weight: :bold }
  Letter.all.flat_map(letter => {
    x = left + radius + Int(letter) * scale.choice_width
    [
      circle(x, middle, radius, paper, faint),
      text(x, middle + in_bubble.size / 3, in_bubble, letter.text),
      text(
        x + radius * 8 / 5,
        middle + beside.size / 3,
        beside,
        choice_label(quiz.questions[place], letter),
      ),
    ]
  })
}

// A cell for each choice of each question, to cross out as it's ruled out.
fn working_grid(quiz_size: Size) -> List<Html> {
  numbers = NumberRow(quiz_size)
  cell_height = 18
  top = questions_bottom + 26
  var parts = List<Html>()
  for place in 0..quiz_size {
    parts.push(numbers.number(place, top - 6))
    parts.push(
      box(
        numbers.left_of(place),
        top,
        numbers.column_width,
        letter_count * cell_height,
        if place % 2 == 0 { wash } else { paper },
        hairline,
      )
    )
    for row, letter in Letter.all {
      parts.push(
        text(
          numbers.middle_of(place),
          top + row * cell_height + 13,
          Font { size: 11, color: faint, anchor: :middle },
          letter.text,
        )
      )
    }
  }

  parts
}

fn upside_down_hint(place: Place) -> Html {
  x = drawing.page_width / 2
  y = bottom_edge
  hint = text(
    x,
    y,
    Font { size: 11, color: faint, anchor: :middle },
    "Stuck? There is a foothold in {question_label(place)}.",
  )
  "<g transform='rotate(180 {x} {y})'>{hint}</g>\n"
}
