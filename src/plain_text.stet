// The sheet as plain text, for a terminal.
import ./letters { Letter }
import ./questions { Quiz }
import ./wording { choice_label, instructions, prompt, question_label, title }

pub fn sheet(quiz: Quiz, edition: Str) -> Text {
  var lines: List<Text> = [title, edition, ""]
  for line in instructions { lines.push(line) }

  for place, question in quiz.questions {
    choices =
      Letter.all.map(letter => "({letter.text}) {choice_label(question, letter)}".pad_end(11))
    lines.push("")
    lines.push(question_label(place).pad_end(5) + prompt(question, place, quiz.size()))
    lines.push("     {choices.join("").trim_end()}")
  }

  lines.join("\n") + "\n"
}
