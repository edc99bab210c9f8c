// The sheet, the key and the rating as plain text, for a terminal.
import unicode/wrapping
import ./key
import ./letters { Letter }
import ./puzzles { Puzzle }
import ./rating { rate }
import ./wording { choice_label, instructions, prompt, question_label, title }

pub fn sheet(puzzle: Puzzle, caption: Str) -> Text {
  quiz = puzzle.quiz
  var lines: List<Text> = [title, caption, ""]
  for line in instructions { lines.push(line) }

  for place, question in quiz.questions {
    choices =
      Letter.all.map(letter => "({letter.text}) {choice_label(question, letter)}".pad_end(11))
    lines.push("")
    lines.push(question_label(place).pad_end(5) + prompt(question, place, quiz.size()))
    lines.push("     {choices.join("").trim_end()}")
  }

  lines.join("\n") + "\n"
}

pub fn answer_key(puzzle: Puzzle) -> Text {
  var lines: List<Text> = ["The key, in solving order"]
  for at, section in key.sections(puzzle) {
    lines.push("")
    lines.push("{at + 1}.".pad_end(5) + section.heading())
    for paragraph in section.paragraphs {
      for row, line in wrapping.at_spaces(paragraph, 90.0, text => F64(text.char_count())) {
        lines.push(if row == 0 { "     - {line}" } else { "       {line}" })
      }
    }
  }

  lines.join("\n") + "\n"
}

pub fn rating(puzzle: Puzzle, caption: Str) -> Text {
  level = rate(puzzle.quiz) else panic("a quiz with a key needs no guess")
  "{caption}\nRating: {level.name}\n"
}
