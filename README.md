# The Quiz About Itself

`selfquiz` makes multiple-choice quizzes whose questions are all about their own answers:

    Q2   Which is the first question answered C?
         (A) Q9     (B) Q4     (C) Q2     (D) Q6     (E) Q7

There's just one way to get every question right, and you can find it without guessing. The program
hides a list of answers, writes questions around it, and alters them until a chain of deductions
runs from a foothold to the last answer. That chain becomes the key.

## Running it

Build it with `stet build -o selfquiz`. Then:

    ./selfquiz                           # prints a new quiz of 10 questions
    ./selfquiz --seed 7 --key            # prints quiz 7, and then its key
    ./selfquiz -n 20 --seed 7 --out club # saves a sheet of 20 questions and its key

`--out` saves A4 pages: the sheet as club/quiz-20-7.svg, and the key as quiz-20-7-key.svg,
quiz-20-7-key-2.svg and so on. A quiz has 5 to 30 questions. Its size and seed are printed at its
top, and give the same quiz again. The exit code is 2 for a wrong option, and 1 if output fails.

The pages are laid out for Helvetica, Arial or Liberation Sans. If a viewer has none of those and
uses a wider font, the key's lines can run into its grids.

## How sure it is

**Checked on every quiz, by a check that's proved** (src/puzzles.stet, src/reasoning.stet). A quiz
that failed would stop the program before anything was printed or saved. For any quiz that passes:

- Exactly one list of answers gets every question right.
- Under that list, each question has exactly one true choice.
- Each deduction follows from the facts that it cites and the one or two questions that it quotes,
  whatever the rest of the quiz says.
- So does each link in it. A choice that it calls forced is forced, what comes after "But" refutes
  the choice before it, and it then crosses out just the choices that it began by supposing.
- Each fact that a deduction cites is one that it supposes, or that earlier ones have established.
- The first deduction crosses out a choice with nothing known, none crosses out a right answer, and
  together they reach every answer.

**Proved:**

- The key's sections take those deductions in order, and every question's answer is in a heading.
  A heading gives only right answers, and only once all the other choices have been crossed out.
- The board that a section's grid is drawn from lacks just the choices crossed out so far.
- A quiz has as many questions as were asked for, and no letter answers more than two fifths of them.
- `--out` saves no page after it has begun to print, so closed output can't cut the key short.

The proofs are about the program's own form of the questions, deductions and sections, and stop
where those are put into words or drawn. So no sentence of the key is itself proved, though each
paragraph is made from one checked deduction. What makes a choice true is taken from
`Question.is_true`.

**Only tested:**

- That the printed words say the same as that form. test/read_as_english.py reads 180 quizzes and
  keys from their English alone, and checks each choice and each sentence.
- That the SVG pages hold those words, that the sheet's hint names the question that the key starts
  from, and that each mark in the key's grids is in its own cell.
- That no text on a page overlaps other text or runs off it, by the widths of Helvetica and Arial.
  The title is in a serif font, so for that these widths are only close.
- That a size and seed give the same quiz as in the first release. test/same_quiz_again.py holds
  fingerprints of 861 quizzes, of every size.
- That the search always finds a quiz that passes, with no two questions alike, few of any one kind,
  and at most 6 deductions to each next answer.
- That `--out` saves every page, and leaves other quizzes' files alone.
