# Notes

## Rules that must always hold
1. There is exactly one way to get every question right.
2. With the right answers filled in, each question has exactly one true choice.
3. The key never uses an answer, or a crossed-out choice, before it has established it.
4. Every deduction in the key really follows from what it cites and the questions that it quotes, and
   together they reach every answer.
5. I can always get started: a quiz with no opening deduction is never handed out.
6. The words on the sheet and in the key mean what the program reasoned about.
7. A size and seed, with a level or without one, give the same quiz again, in every later version too.
8. A quiz is as hard as its label says: plain deductions finish an easy one, a medium one stalls
   exactly once, and a hard one at least twice.
9. No "could be" and no second "If" names a choice that the key has already crossed out.
10. After a successful save, the folder has this quiz's current pages and no older ones, and every
    other file is untouched.

## Other rules
- A list of answers is consistent if every chosen choice is true, even if a second choice is true too.
- The opening deduction only has to cross out a choice, and needn't settle a whole answer.
- Every question has five different choices, A to E, in no particular order.
- A section of the key has at most 6 deductions. A deduction looks at most one question ahead, as in
  "if Q1 is A then Q2 is B, and that can't be true". Choices that fail for a like reason share a
  paragraph, but count as a deduction each.
- A quiz is thrown away, and another begun, after 400 alterations that bring no new answer. With a
  level, it first has 400 alterations to reach that rating, or it's thrown away too.
- No two questions of a quiz have the same words, and no one kind of question appears more than
  twice in up to 10 questions, 3 times in up to 20, or 4 times in up to 30. There are 13 kinds, as
  `Style` in src/drafting.stet lists them: "the first B" and "the first vowel" are different kinds.
- No letter is the answer to more than two fifths of the questions.
- The limit of 5 questions leaves five to choose among, and 30 are as many as fit on one sheet.
- Rule 7 covers the questions and their choices. The key's wording and the pages' layout may change.
- Quizzes of different sizes or levels are unrelated, even if they have the same seed. The four
  quizzes of one size and seed, at each level and without one, never have the same list of answers.
- A rating depends on the questions and choices alone, whatever route the key takes.
  - A plain deduction reads one question. It crosses out a letter, of any question, if no list made
    from the letters still standing has that letter and gets that question right.
  - A look-ahead is the key's "If… If… But". Only a choice that names one other question and one
    letter for it, by itself, starts one. Just those two choices are then supposed, and nothing else
    that the first one says.
    - These start one: the answer to another question; another question that's offered as the first,
      last, nearest or one "of these" with a given letter or this one's answer; and a distance at
      which there's just one letter.
    - These don't: a count, even "exactly 4 of Q2–Q5 are A"; "none"; and a vowel or a distance that
      allows two letters, even once one of them is crossed out.
  - When plain deductions run out with answers missing, that's a stall. Every look-ahead that's
    possible at that moment is made at once, and then plain deductions go on.
  - Rule 8 counts those stalls. A sharper solver, who looks ahead from other choices too, may stall
    less often, as in `-s 1270 -l hard` and `-s 513 -l hard`. The rating stays, because of rule 7.
- Every size and seed has every level, made within a few seconds.
- Each section of the key gives its plain deductions first and its look-aheads last, and each kind
  keeps the order in which it was found, apart from those that are cut short. If a plain deduction
  rests on a look-ahead, then that one and any look-aheads before it come just ahead of the first plain
  deduction that needs it. A section is never split to avoid that.
  - The order changes nothing else: a section has the same deductions, each once, and the same heading
    and grid. So a look-ahead can follow the paragraph that gives the section's answer.
  - "That leaves D for Q1" ends the section, whichever paragraph is last. It's left out for an answer
    that one of the section's paragraphs states.
- A look-ahead whose second "If" has been crossed out earlier in the key is cut short: "If Q2 is B,
  then Q4 is E. But Q4 is not E. So Q2 is not B." It says "is not" even if Q4's answer is known, and
  stays a paragraph of its own.
  - It's then a plain deduction, and moves ahead of look-aheads as those do, but never past another
    plain one.
  - All that can be cut short are cut at once, and then the section is put in order again. If that
    leaves another look-ahead behind what crosses out its second "If", it's cut short in its turn.
- A "could be" names just the questions that can still have that letter, or a vowel, given all that
  the key has shown before the paragraph and the one or two choices that the paragraph supposes.
  Shortening that list moves no paragraph.
- A paragraph that goes through a question's choices, as in "Q1 is A, C or D, so…" or "Whatever Q1 is",
  may include one that's been crossed out. That's still true, and the owner wants it so (`-n 5 -s 78`).
- An easy quiz's key has no look-ahead, and a medium quiz's has none before its first answer. Those
  are rules for `--level`: a quiz without one may be rated easy and have a key that looks ahead.
- A quiz's level follows its seed wherever that's printed, as in "10 questions, seed 7, level hard".
- `--rate` prints that line and the rating, and nothing else. It's a wrong option with `--key` or `--out`.
- The SVG sheet names the question that the key's first paragraph starts from, upside down at its
  foot. The SVG key begins with all the answers, for marking.
- `--out` always saves the key, with or without `--key`. It makes the folder if it's missing, and
  replaces only the files of a quiz with the same size, seed and level.
- Once every page is saved, `--out` removes this quiz's key pages that are numbered past the new last
  one, even after a gap in the numbers.
  - It removes no folder, and no name that it would never write, such as one that ends "-key-02.svg",
    "-key-1.svg" or in a number too large for 63 bits.
  - A link that has such a page's name is removed, and what it leads to is left alone.
- `--out` then lists the files that it saved, and after them those that it removed, in page order. If
  one can't be saved or removed, it names that one, lists nothing and stops with exit code 1.
