# Notes

## Open questions
- **What counts as a consistent list?** The spec doesn't say whether a list is spoiled when a second
  choice is true beside the chosen one. Here it isn't: a list is consistent if every chosen choice is
  true. That reading admits more lists, so a quiz with one solution under it has one under either.
- **Must the opening deduction settle a whole answer?** Here it only has to cross out a choice with
  nothing known beforehand. The first answer then follows within a few more deductions.

## Rules that must always hold
1. There is exactly one way to get every question right.
2. With the right answers filled in, each question has exactly one true choice.
3. The key never uses an answer, or a crossed-out choice, before it has established it.
4. Every deduction in the key really follows from what it cites and the questions that it quotes, and
   together they reach every answer.
5. I can always get started: a quiz with no opening deduction is never handed out.
6. The words on the sheet and in the key mean what the program reasoned about.
7. A size and seed give the same quiz again, in every later version too.

## Other rules
- Every question has five different choices, A to E, in no particular order.
- Each next answer takes at most 6 deductions. A deduction looks at most one question ahead, as in
  "if Q1 is A then Q2 is B, and that can't be true". Choices that fail for a like reason share a
  paragraph, but count as a deduction each.
- A quiz is thrown away, and another begun, after 400 alterations that bring no new answer.
- No two questions of a quiz have the same words, and no one kind of question appears more than
  twice in up to 10 questions, 3 times in up to 20, or 4 times in up to 30. There are 13 kinds, as
  `Style` in src/drafting.stet lists them: "the first B" and "the first vowel" are different kinds.
- No letter is the answer to more than two fifths of the questions.
- The limit of 5 questions leaves five to choose among, and 30 are as many as fit on one sheet.
- Rule 7 covers the questions and their choices. The key's wording and the pages' layout may change.
- Quizzes of different sizes are unrelated, even if they have the same seed.
- The SVG sheet names the foothold's question, upside down at its foot. The SVG key begins with all
  the answers, for marking.
- `--out` always saves the key, with or without `--key`. It makes the folder if it's missing, and
  replaces only the files of a quiz with the same size and seed.
- `--out` lists its files once they're all saved. If one can't be saved, it names that one and stops.
