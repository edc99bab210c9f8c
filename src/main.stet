import cli
import file_details
import io
import system { Stdout }
import ./key_pages
import ./maker { QuizSize }
import ./page_names { key_page_name, key_pages_after }
import ./plain_text
import ./puzzles { Puzzle }
import ./rating { Level, rate }
import ./sheet_page

const program = "selfquiz"

// Makes a multiple-choice quiz whose questions are all about its own answers.
data Options {
  questions: QuizSize = 10,  // how many questions
  seed: u64?,                // make the same quiz again (default: a new one)
  level: Level?,             // make a quiz that has this rating
  key: Bool,                 // print the key after the quiz
  out: cli.File?,            // save the sheet and its key here as SVG, in place of printing
  rate: Bool,                // print how hard the quiz is, in place of the quiz
} where not (rate and (key or out is not none)), "--rate can't be used with --key or --out"

Options is cli.Cli {
  questions as "-n --questions",
  seed as "-s --seed",
  level as "-l --level LEVEL",
  key as "-k --key",
  out as "-o --out FOLDER",
  rate as "-r --rate"
}

fn run(options: Options) {
  // Printing can fail, as after `| head`, so no page waits on it to be saved.
  claim before io.save(_, _) {
    Stdout.write_unbuffered never called
      and Stdout.write never called
      and Console.print never called
      and Console.line never called
  }

  // Old pages go only once the new ones are all saved, and don't wait on printing either.
  claim never uses files except [files.read, io.make_folders, io.save, io.remove]
  claim before io.save(_, _) { io.remove never called }
  claim before io.remove(_, _) {
    io.save never failed
      and Stdout.write_unbuffered never called
      and Stdout.write never called
      and Console.print never called
      and Console.line never called
  }

  // A fresh seed is kept short enough to copy from a printed sheet.
  seed = options.seed else u64(Random.below(1_000_000))
  puzzle = maker.make(options.questions, seed, options.level)
  var edition = "{options.questions} questions, seed {seed}"
  var stem = "quiz-{options.questions}-{seed}"
  if options.level is some(level) {
    edition += ", level {level.name}"
    stem += "-{level.name}"
  }

  if options.rate {
    rating = rate(puzzle.quiz) else panic("a quiz with a key needs no guess")
    io.write_stdout("{edition}\nRating: {rating.name}\n")
    return
  }

  if options.out is some(folder) {
    save(folder.path(), stem, puzzle, edition)
    return
  }

  io.write_stdout(plain_text.sheet(puzzle, edition))
  if options.key { io.write_stdout("\n" + plain_text.answer_key(puzzle)) }
}

// `stem` names the puzzle, so one quiz's files never replace another's.
fn save(folder: Path, stem: Str, puzzle: Puzzle, edition: Str) {
  var pages: List<(Text, Text)> = [("{stem}.svg", sheet_page.draw(puzzle, edition))]
  key = key_pages.draw(puzzle, edition)
  for at, page in key { pages.push((key_page_name(stem, at + 1), page)) }

  io.make_folders(folder)
  for (name, svg) in pages { io.save("{folder}/{name}", svg) }
  var report = pages.map(((name, _)) => "Saved {name}\n").join("")

  // An earlier version may have saved this key on more pages.
  for name in key_pages_after(stem, key.size, io.list_names(folder)) {
    path: Path = "{folder}/{name}"
    found = file_details.metadata(path, follow: false) else continue
    if found.kind == :folder { continue }
    io.remove(path)
    report += "Removed {name}\n"
  }

  io.write_stdout(report)
}

fn main() -> u8 {
  options = cli.read<Options>(program) catch e { return cli.report(e) }
  run(options) catch e { return io.report(1, "{system.unquoted_line(program)}: {e}") }
  0
}
