// Tests of `--rate`, which run the real main on a simulated machine.
import server/scenarios { CommandResult, read_file, run_command }
import ./main { with_tool }

test "--rate prints the quiz's own line and its rating, and no more" with scenarios {
  with_tool(() => {
    (args, stdout) = each(
      ("--seed 7 --rate", "10 questions, seed 7\nRating: easy\n"),
      ("-n 10 -s 21 --rate", "10 questions, seed 21\nRating: medium\n"),
      ("-n 30 -s 22 -r", "30 questions, seed 22\nRating: hard\n"),
    )
    expect run_command(args) == CommandResult { stdout }
  })
}

test "--rate gives a quiz the level that was asked for" with scenarios {
  set_time_limit(120s)
  with_tool(() => {
    (args, stdout) = each(
      ("-n 30 -s 22 --level easy --rate", "30 questions, seed 22, level easy\nRating: easy\n"),
      ("-n 5 -s 0 -l medium -r", "5 questions, seed 0, level medium\nRating: medium\n"),
      (
        "-n 30 -s 18446744073709551615 --level hard --rate",
        "30 questions, seed 18446744073709551615, level hard\nRating: hard\n",
      ),
    )
    expect run_command(args) == CommandResult { stdout }
  })
}

test "--rate is refused with --key or --out, and nothing is saved" with scenarios {
  with_tool(() => {
    refused = run_command("-s 7 --rate {each("--out club", "--key", "-k -o club")}")
    expect refused.exit_code == 2 and refused.stdout == "" and refused.stderr.contains("--rate")
    expect read_file("club/quiz-10-7.svg") is none
  })
}
