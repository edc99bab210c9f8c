// These tests run the real main on a simulated machine. Those of `--out` are in main_saving.tests,
// and those of `--rate` are in main_rating.tests.
import server/scenarios { CommandResult, run_command }

pub fn with_tool(scene: fn()) { scenarios.run(main, autostart: false, scene) }

// What's printed.

const golden = embed "golden/"

fn recorded(name: Str) -> Text {
  (_, bytes) = golden.first_where(file => file.0 == name) else panic("{name} isn't recorded")
  bytes.utf8_lossy()
}

// test/same_quiz_again.py pins many more quizzes, but these show what changed.
test "a size, seed and level give the quiz and key that are recorded for them" with scenarios {
  set_time_limit(120s)
  with_tool(() => {
    (args, name) = each(
      ("-n 6 -s 2", "quiz-6-2.txt"),
      ("-n 5 -s 3 --key", "quiz-5-3.txt"),
      // Each section gives its plain deductions first, at any level or none.
      ("-s 11 --key", "quiz-10-11.txt"),
      ("-n 5 -s 50 --key", "quiz-5-50.txt"),
      ("-n 5 -s 142 --key", "quiz-5-142.txt"),
      ("-n 5 -s 99 -l medium --key", "quiz-5-99-medium.txt"),
      ("-n 5 -s 66 -l hard --key", "quiz-5-66-hard.txt"),
      ("-n 5 -s 7 -l easy --key", "quiz-5-7-easy.txt"),
      // A plain deduction stays behind the look-aheads that it rests on.
      ("-n 5 -s 14 --key", "quiz-5-14.txt"),
      // The key doesn't say that a question could be what it has ruled out.
      ("-s 53 -l easy --key", "quiz-10-53-easy.txt"),
      ("-s 114 --key", "quiz-10-114.txt"),
      // It doesn't look ahead to a choice that it has crossed out.
      ("-s 14 --key", "quiz-10-14.txt"),
      ("-n 5 -s 283 --key", "quiz-5-283.txt"),
      ("-n 5 -s 83 --key", "quiz-5-83.txt"),
      ("-n 5 -s 152 --key", "quiz-5-152.txt"),
      ("-n 5 -s 15 --key", "quiz-5-15.txt"),
      // "Q1 is A, C or D, so…" keeps a choice that's been crossed out.
      ("-n 5 -s 78 --key", "quiz-5-78.txt"),
    )
    expect run_command(args) == CommandResult { stdout: recorded(name) }
  })
}

test "the key is printed only when it's asked for" with scenarios {
  with_tool(() => {
    quiz = run_command("-s 3").stdout
    expect not quiz.contains("The key")
    expect run_command("-s 3 --key").stdout.starts_with(quiz + "\nThe key, in solving order\n")
  })
}

test "--level prints that level's quiz and key, and names it after the seed" with scenarios {
  with_tool(() => {
    level = each(Level.all)
    puzzle = maker.make(5, 7, level)
    sheet = plain_text.sheet(puzzle, "5 questions, seed 7, level {level.name}")
    expect run_command("-n 5 -s 7 --level {level.name} --key")
      == CommandResult { stdout: sheet + "\n" + plain_text.answer_key(puzzle) }
  })
}

test "with no seed, it shows a fresh one, which gives that quiz or rating again" with scenarios {
  with_tool(() => {
    (args, seed_line, questions_shown) = each(("", 1, 10), ("--rate", 0, 0))
    printed = run_command(args).stdout
    expect printed.count("(E) ") == questions_shown
    seed = printed.lines()[seed_line].strip_prefix("10 questions, seed ") else panic("no seed")
    expect run_command("--seed {seed} {args}") == CommandResult { stdout: printed }
  })
}

// The options.

test "sizes and seeds that are out of range are refused" with scenarios {
  with_tool(() => {
    refused =
      run_command(each("-n 4", "-n 31", "-n ten", "--seed=-1", "--seed 18446744073709551616"))
    expect refused.exit_code == 2 and refused.stdout == ""
  })
}

test "a size that's too large is refused with the limit" with scenarios {
  with_tool(() => {
    refused = run_command("-n 31 -s 1")
    expect refused.exit_code == 2 and refused.stdout == "" and refused.stderr.contains("30")
  })
}

test "anything but easy, medium or hard is refused as a level" with scenarios {
  with_tool(() => {
    refused =
      run_command(each("--level expert", "--level Hard", "--level h", "--level=", "--level"))
    expect refused.exit_code == 2 and refused.stdout == "" and refused.stderr.contains("level")
  })
}

test "the help lists --level with its levels, and --rate" with scenarios {
  with_tool(() => {
    help = run_command("--help").stdout
    for word in ["-l, --level", "easy", "medium", "hard", "-r, --rate"] {
      expect help.contains(word)
    }
  })
}
