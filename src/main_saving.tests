// Tests of `--out`, which run the real main on a simulated machine.
import server/scenarios {
  CommandResult, main_host, read_file, run_command, start_command, write_file,
}
import ./key_pages
import ./main { with_tool }
import ./maker { QuizSize }
import ./rating { Level }
import ./sheet_page
import ./svg_reading { words }

fn files_in(folder: Str) -> Map<Text, Text> {
  main_host().edit_disk(disk => {
    var files = Map<Text, Text>()
    for path, bytes in disk.files {
      if path.cut_text("{folder}/").1 is some(name) { files[name] = bytes.utf8_lossy() }
    }

    files
  })
}

// What's saved.

test "--out saves the pages in a folder, which it makes" with scenarios {
  with_tool(() => {
    expect run_command("-n 5 -s 3 --out club/june")
      == CommandResult { stdout: "Saved quiz-5-3.svg\nSaved quiz-5-3-key.svg\n" }
    expect (read_file("club/june/quiz-5-3.svg") else "").contains("5 questions, seed 3")
    expect (read_file("club/june/quiz-5-3-key.svg") else "").contains(
      "The key to 5 questions, seed 3"
    )
  })
}

test "--out saves the whole sheet and key, and names the quiz in each file's name and on each page"
    with scenarios {
  set_time_limit(120s)
  with_tool(() => {
    (args, size, level, stem, caption) = each(
      ("-n 20 -s 7", 20, none, "quiz-20-7", "20 questions, seed 7"),
      ("-n 20 -s 7 --key", 20, none, "quiz-20-7", "20 questions, seed 7"),
      (
        "-n 15 -s 7 --level hard",
        15,
        some(Level.hard),
        "quiz-15-7-hard",
        "15 questions, seed 7, level hard",
      ),
    )
    names = ["{stem}.svg", "{stem}-key.svg", "{stem}-key-2.svg"]
    expect run_command("{args} --out club")
      == CommandResult { stdout: names.map(name => "Saved {name}\n").join("") }

    puzzle = maker.make(QuizSize(size), 7, level)
    pages = names.filter_map(name => read_file("club/{name}"))
    expect pages == [sheet_page.draw(puzzle, caption)] + key_pages.draw(puzzle, caption)
    for page in pages { expect words(page).contains(caption) }
  })
}

test "--key changes nothing that --out saves or removes" with scenarios {
  set_time_limit(120s)
  with_tool(() => {
    expect run_command("-n 15 -s 7 -l hard --out without").exit_code == 0
    var expected = files_in("without")
    expected["quiz-15-7-key-3.svg"] = "another quiz\n"

    write_file("club/june/quiz-15-7-hard-key-3.svg", "old\n")
    write_file("club/june/quiz-15-7-key-3.svg", "another quiz\n")
    expect run_command("-n 15 -s 7 -l hard --key --out club/june") == CommandResult {
      stdout: """
        Saved quiz-15-7-hard.svg
        Saved quiz-15-7-hard-key.svg
        Saved quiz-15-7-hard-key-2.svg
        Removed quiz-15-7-hard-key-3.svg

        """,
    }

    expect files_in("club/june") == expected
  })
}

test "the saved key is worded as the printed one is" with scenarios {
  with_tool(() => {
    (seed, sentences) = each(
      (114, "But then among Q4–Q8, only Q5 and Q6 could be A. So Q7 is not D."),
      (14, "If Q2 is B, then Q4 is E. But Q4 is not E. So Q2 is not B."),
    )
    expect run_command("-s {seed} --out club").exit_code == 0
    page = read_file("club/quiz-10-{seed}-key.svg") else panic("no key")
    expect words(page).contains(sentences)
  })
}

test "the saved key has the same order" with scenarios {
  with_tool(() => {
    expect run_command("-s 11 --out club").exit_code == 0
    var unread = words(read_file("club/quiz-10-11-key.svg") else panic("no key"))
    for part in [
      "Whatever Q6 is",
      "Whatever Q8 is",
      "If Q1 is C",
      "So Q1 is not C. If Q1 is A",
      "If Q1 is B",
      "So Q1 is not B. That leaves D for Q1.",
    ] {
      unread = unread.cut_text(part).1 else panic("the key lacks: {part}")
    }
  })
}

// What becomes of the files that were there before.

test "--out replaces only the files of a quiz with the same size and seed" with scenarios {
  with_tool(() => {
    expect run_command("-n 5 -s 3 --out club").exit_code == 0
    sheet = read_file("club/quiz-5-3.svg")
    others = [
      "quiz-5-33.svg", "quiz-5-4-key.svg", "quiz-15-3.svg", "quiz-6-3-key-2.svg", "notes.txt",
    ]
    for name in others[..] + ["quiz-5-3.svg"] { write_file("club/{name}", "earlier") }

    expect run_command("-n 5 -s 3 --out club").exit_code == 0
    expect read_file("club/quiz-5-3.svg") == sheet
    for name in others { expect read_file("club/{name}") == "earlier" }
  })
}

test "--out leaves the files of a seed's other levels alone" with scenarios {
  with_tool(() => {
    var pages = Map<Text, Text?>()
    for level in ["-l easy", "", "-l medium", "-l hard"] {
      for line in run_command("-n 5 -s 3 --out club {level}").stdout.lines() {
        name = line.trim_prefix("Saved ")
        pages[name] = read_file("club/{name}")
      }
    }

    expect pages.size == 8
    for name, page in pages { expect page is not none and read_file("club/{name}") == page }
  })
}

test "--out removes the key's leftover pages, and nothing that only looks like one" with scenarios {
  with_tool(() => {
    leftovers = ["quiz-5-1-key-2.svg", "quiz-5-1-key-10.svg"]
    others = [
      "quiz-5-1-key-1.svg",
      "quiz-5-1-key-02.svg",
      "quiz-5-1-key-2 copy.svg",
      "quiz-5-1-easy-key-2.svg",
      "quiz-5-10-key-2.svg",
      "quiz-5-1-key-4.svg/notes.txt",
    ]
    for name in others[..] + leftovers + ["quiz-5-1-key.svg"] { write_file("club/{name}", "old") }

    saved = "Saved quiz-5-1.svg\nSaved quiz-5-1-key.svg\n"
    expect run_command("-n 5 -s 1 --out club") == CommandResult {
      stdout: saved + "Removed quiz-5-1-key-2.svg\nRemoved quiz-5-1-key-10.svg\n",
    }

    for name in leftovers { expect read_file("club/{name}") is none }
    for name in others { expect read_file("club/{name}") == "old" }
    expect run_command("-n 5 -s 1 --out club") == CommandResult { stdout: saved }
  })
}

type PageNumber = Int where 0 <= it <= 40

// Something in the folder that's named as a page of the key would be.
data Earlier { number: PageNumber, is_folder: Bool }

fn look_alikes(stem: Str, number: Int) -> List<Text> {
  [
    "{stem}0-key-{number}.svg",
    "{stem}-hard-key-{number}.svg",
    "old-{stem}-key-{number}.svg",
    "{stem}-{number}.svg",
    "{stem}-key-0{number}.svg",
    "{stem}-key-+{number}.svg",
    "{stem}-key--{number}.svg",
    "{stem}-key-{number}{"9".repeat(20)}.svg",
    "{stem}-key-{number} copy.svg",
    "{stem}-key-{number}.svg.bak",
    "{stem}-key-{number}.SVG",
    "{stem}-key-{number}",
  ]
}

test "after --out, the folder has the quiz's current pages, no older ones, and all else as it was" (
  earlier: List<Earlier>,
) with scenarios {
  set_time_limit(120s)
  with_tool(() => {
    (args, stem, last) =
      each(("-n 5 -s 1", "quiz-5-1", 1), ("-n 15 -s 7 -l easy", "quiz-15-7-easy", 2))
    saved = run_command("{args} --out fresh").stdout
    var expected = files_in("fresh"), removed = List<Int>()
    expect expected.size == 1 + last

    for number, is_folder in Map.of(earlier, entry => (Int(entry.number), entry.is_folder)) {
      page = "{stem}-key-{number}.svg"
      var kept = look_alikes(stem, number)
      if 2 <= number <= last {
        write_file("club/{page}", "earlier")
      } else if is_folder {
        kept.push("{page}/inside")
      } else if number < 2 {
        kept.push(page)  // The first page has no number.
      } else {
        write_file("club/{page}", "earlier")
        removed.push(number)
      }

      for name in kept {
        write_file("club/{name}", "earlier")
        expected[name] = "earlier"
      }
    }

    lines = removed.sorted().map(number => "Removed {stem}-key-{number}.svg\n")
    expect run_command("{args} --out club") == CommandResult { stdout: saved + lines.join("") }
    expect files_in("club") == expected
  })
}

test "runs that save the same quiz at once all succeed, and clear out its leftovers"
    with scenarios {
  with_tool(() => {
    for number in 2..=6 { write_file("club/quiz-5-1-key-{number}.svg", "old") }
    tools = List.filled_by(3, _ => start_command("-n 5 -s 1 --out club"))
    for tool in tools { expect tool.wait_for_exit(10s) == 0 }
    expect files_in("club").keys().sorted() == ["quiz-5-1-key.svg", "quiz-5-1.svg"]
  })
}

// When something fails.

test "a folder that can't be made is reported" with scenarios {
  with_tool(() => {
    write_file("taken", "")  // A file has the folder's name.
    expect run_command("--out taken")
      == CommandResult { exit_code: 1, stderr: "selfquiz: \"taken\": it isn't a folder\n" }
  })
}

test "a page that can't be saved is reported, and nothing is listed as saved" with scenarios {
  with_tool(() => {
    // Either of these puts a folder where the key belongs.
    if each(true, false) {
      expect run_command("-n 5 -s 1 --out club/quiz-5-3-key.svg").exit_code == 0
    } else {
      write_file("club/quiz-5-3-key.svg/notes.txt", "in the way\n")
    }

    write_file("club/quiz-5-3-key-2.svg", "old")

    failed = run_command("-n 5 -s 3 --out club")
    expect failed.exit_code == 1 and failed.stdout == ""
    expect failed.stderr.contains("club/quiz-5-3-key.svg")
    expect read_file("club/quiz-5-3-key-2.svg") == "old"
  })
}

test "a leftover page that can't be removed is named, and the command stops there" with scenarios {
  with_tool(() => {
    for number in 2..=4 { write_file("club/quiz-5-1-key-{number}.svg", "old") }
    main_host().edit_disk(disk => { disk.denied = ["club/quiz-5-1-key-3.svg"] })
    failed = run_command("-n 5 -s 1 --out club")
    expect failed.exit_code == 1 and failed.stdout == ""
    expect failed.stderr.contains("club/quiz-5-1-key-3.svg")
    expect files_in("club").keys().sorted()
      == ["quiz-5-1-key-3.svg", "quiz-5-1-key-4.svg", "quiz-5-1-key.svg", "quiz-5-1.svg"]
  })
}

test "whichever change to the disk fails, no page is removed early or left in silence"
    with scenarios {
  set_time_limit(120s)
  with_tool(() => {
    write_file("club/quiz-5-1-key-2.svg", "old")
    passing = each(0..20)
    main_host().edit_disk(disk => { disk.failing_changes = [passing] })
    ended = run_command("-n 5 -s 1 --out club")
    if passing == 19 { expect ended.exit_code == 0 }  // So every change has had its turn.

    left = files_in("club")
    if left.has("quiz-5-1-key-2.svg") {
      expect ended.exit_code == 1 and ended.stdout == ""
    } else {
      expect left.has("quiz-5-1.svg") and left.has("quiz-5-1-key.svg")
    }
  })
}

test "--out saves every page and removes leftovers, even if nobody reads what it prints"
    with scenarios {
  with_tool(() => {
    (seed, has_leftover) = each((7, false), (231, true))
    stem = "quiz-20-{seed}"
    if has_leftover { write_file("club/{stem}-key-3.svg", "page 3 of 3") }

    tool = start_command("-n 20 -s {seed} --out club")
    tool.close_output()
    expect tool.wait_for_exit(10s) == 1
    expect files_in("club").keys().sorted() == ["{stem}-key-2.svg", "{stem}-key.svg", "{stem}.svg"]
  })
}
