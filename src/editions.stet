// What tells one quiz from another. The same edition always gives the same quiz.
import ./maker { QuizSize }
import ./rating { Level }

pub data Edition { size: QuizSize, seed: u64, level: Level? }

// Returns the line at the top of a quiz, such as "10 questions, seed 7, level hard".
pub fn Edition.caption(self) -> Text {
  level = if @level is some(level) { ", level {level.name}" } else { "" }
  "{@size} questions, seed {@seed}{level}"
}
