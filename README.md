# The Quiz About Itself

`selfquiz` makes multiple-choice quizzes whose questions are all about their own answers:

    Q2   Which is the first question answered C?
         (A) Q9     (B) Q4     (C) Q2     (D) Q6     (E) Q7

There's just one way to get every question right, and you can find it without guessing. The program
hides a list of answers, writes questions around it, and alters them until a chain of deductions
runs from a foothold to the last answer. That chain becomes the key.

## Running it

Build it with `stet build -o selfquiz`. Then:

    ./selfquiz                           # prints a new quiz of 10 questions
    ./selfquiz --seed 7 --key            # prints quiz 7, and then its key
    ./selfquiz -n 20 --seed 7 --out club # saves a sheet of 20 questions and its key

`--out` saves A4 pages: the sheet as club/quiz-20-7.svg, and the key as quiz-20-7-key.svg,
quiz-20-7-key-2.svg and so on. A quiz has 5 to 30 questions. Its size and seed are printed at its
top, and give the same quiz again. The exit code is 2 for a wrong option, and 1 if output fails.

## How sure it is

**Checked on every quiz, by a check that's proved** (src/puzzles.stet). A quiz can't be printed or
saved without passing, and it's proved of any quiz that passes that:

- Exactly one list of answers gets every question right.
- Under that list, each question has exactly one true choice.
- Each deduction follows from the facts that it cites, and earlier deductions have established them.
- The first deduction crosses out a choice with nothing known, and together they reach every answer.

The proofs are about the program's own form of the questions and deductions. They take what makes a
choice true from `Question.is_true`.

**Only tested:**

- That the printed words say the same as that form. test/read_as_english.py reads 180 quizzes and
  keys from their English alone, and checks each choice and each sentence.
- That the SVG pages hold those words, and that none run off the foot. Line widths are estimated.
- That the search always finds a quiz that passes, with varied questions and short deductions.
