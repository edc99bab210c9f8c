import cli
import io
import system { Stdout }
import ./key_pages
import ./maker { QuizSize }
import ./plain_text
import ./puzzles { Puzzle }
import ./rating { Level, rate }
import ./sheet_page

const program = "selfquiz"

// Makes a multiple-choice quiz whose questions are all about its own answers.
data Options {
  questions: QuizSize = 10,  // how many questions
  seed: u64?,                // make the same quiz again (default: a new one)
  level: Level?,             // make a quiz that has this rating
  key: Bool,                 // print the key after the quiz
  out: cli.File?,            // save the sheet and its key here as SVG, in place of printing
  rate: Bool,                // print how hard the quiz is, in place of the quiz
} where not (rate and (key or out is not none)), "--rate can't be used with --key or --out"

Options is cli.Cli {
  questions as "-n --questions",
  seed as "-s --seed",
  level as "-l --level LEVEL",
  key as "-k --key",
  out as "-o --out FOLDER",
  rate as "-r --rate"
}

fn run(options: Options) {
  // Printing can fail, as after `| head`, so no page waits on it to be saved.
  claim before io.save(_, _) {
    Stdout.write_unbuffered never called
      and Stdout.write never called
      and Console.print never called
      and Console.line never called
  }

  // A fresh seed is kept short enough to copy from a printed sheet.
  seed = options.seed else u64(Random.below(1_000_000))
  puzzle = maker.make(options.questions, seed, options.level)
  var edition = "{options.questions} questions, seed {seed}"
  var stem = "quiz-{options.questions}-{seed}"
  if options.level is some(level) {
    edition += ", level {level.name}"
    stem += "-{level.name}"
  }

  if options.rate {
    rating = rate(puzzle.quiz) else panic("a quiz with a key needs no guess")
    io.write_stdout("{edition}\nRating: {rating.name}\n")
    return
  }

  if options.out is some(folder) {
    save(folder.path(), stem, puzzle, edition)
    return
  }

  io.write_stdout(plain_text.sheet(puzzle, edition))
  if options.key { io.write_stdout("\n" + plain_text.answer_key(puzzle)) }
}

// `stem` names the puzzle, so one quiz's files never replace another's.
fn save(folder: Path, stem: Str, puzzle: Puzzle, edition: Str) {
  var pages: List<(Text, Text)> = [("{stem}.svg", sheet_page.draw(puzzle, edition))]
  for at, page in key_pages.draw(puzzle, edition) {
    pages.push((if at == 0 { "{stem}-key.svg" } else { "{stem}-key-{at + 1}.svg" }, page))
  }

  io.make_folders(folder)
  for (name, svg) in pages { io.save("{folder}/{name}", svg) }
  io.write_stdout(pages.map(((name, _)) => "Saved {name}\n").join(""))
}

fn main() -> u8 {
  options = cli.read<Options>(program) catch e { return cli.report(e) }
  run(options) catch e { return io.report(1, "{system.unquoted_line(program)}: {e}") }
  0
}
