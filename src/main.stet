import cli
import io
import system { Stdout }
import ./editions { Edition }
import ./maker { QuizSize }
import ./plain_text
import ./rating { Level }
import ./saving

const program = "selfquiz"

// Makes a multiple-choice quiz whose questions are all about its own answers.
data Options {
  questions: QuizSize = 10,  // how many questions
  seed: u64?,                // make the same quiz again (default: a new one)
  level: Level?,             // make a quiz that has this rating
  key: Bool,                 // print the key after the quiz
  out: cli.File?,            // save the sheet and its key here as SVG, in place of printing
  rate: Bool,                // print how hard the quiz is, in place of the quiz
} where not (rate and (key or out is not none)), "--rate can't be used with --key or --out"

Options is cli.Cli {
  questions as "-n --questions",
  seed as "-s --seed",
  level as "-l --level LEVEL",
  key as "-k --key",
  out as "-o --out FOLDER",
  rate as "-r --rate"
}

fn run(options: Options) {
  // Printing can fail, as after `| head`, so no page waits on it to be saved.
  claim before io.save(_, _) {
    Stdout.write_unbuffered never called
      and Stdout.write never called
      and Console.print never called
      and Console.line never called
  }

  // Old pages go only once the new ones are all saved, and don't wait on printing either.
  claim never uses files except [files.read, io.make_folders, io.save, io.remove]
  claim before io.save(_, _) { io.remove never called }
  claim before io.remove(_, _) {
    io.save never failed
      and Stdout.write_unbuffered never called
      and Stdout.write never called
      and Console.print never called
      and Console.line never called
  }

  edition = chosen_edition(options)
  puzzle = maker.make(edition.size, edition.seed, edition.level)
  if options.rate {
    io.write_stdout(plain_text.rating(puzzle, edition.caption()))
  } else if options.out is some(folder) {
    changes = saving.save(folder.path(), puzzle, edition)
    io.write_stdout(changes.report())
  } else {
    io.write_stdout(plain_text.sheet(puzzle, edition.caption()))
    if options.key { io.write_stdout("\n" + plain_text.answer_key(puzzle)) }
  }
}

fn chosen_edition(options: Options) -> Edition {
  // A fresh seed is kept short enough to copy from a printed sheet.
  seed = options.seed else u64(Random.below(1_000_000))
  Edition { size: options.questions, seed, level: options.level }
}

fn main() -> u8 {
  options = cli.read<Options>(program) catch e { return cli.report(e) }
  run(options) catch e { return io.report(1, "{system.unquoted_line(program)}: {e}") }
  0
}
