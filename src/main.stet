import cli
import io
import ./key
import ./maker { QuizSize }
import ./plain_text

const program = "selfquiz"

// Makes a multiple-choice quiz whose questions are all about its own answers.
data Options {
  questions: QuizSize = 10,  // how many questions
  seed: u64?,                // make the same quiz again (default: a new one)
  key: Bool,                 // print the key after the quiz
}

Options is cli.Cli {
  questions as "-n --questions", seed as "-s --seed", key as "-k --key"
}

fn run(options: Options) {
  // A fresh seed is kept short enough to copy from a printed sheet.
  seed = options.seed else u64(Random.below(1_000_000))
  puzzle = maker.make(options.questions, seed)
  edition = "{options.questions} questions, seed {seed}"
  io.write_stdout(plain_text.sheet(puzzle.quiz, edition))
  if options.key {
    io.write_stdout("\n" + plain_text.answer_key(key.sections(puzzle)))
  }
}

fn main() -> u8 {
  options = cli.read<Options>(program) catch e { return cli.report(e) }
  run(options) catch e { return io.report(1, "{program}: {e}") }
  0
}
