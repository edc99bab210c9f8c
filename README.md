# The Quiz About Itself

`selfquiz` makes multiple-choice quizzes whose questions are all about their own answers:

    Q2   Which is the first question answered C?
         (A) Q9     (B) Q4     (C) Q2     (D) Q6     (E) Q7

There's just one way to get every question right, and you can find it without guessing. The program
hides a list of answers, writes questions around it, and alters them until a chain of deductions
runs from a foothold to the last answer. That chain becomes the key.

## Running it

Build it with `stet build -o selfquiz`. Then:

    ./selfquiz                           # prints a new quiz of 10 questions
    ./selfquiz --seed 7 --key            # prints quiz 7, and then its key
    ./selfquiz -n 20 --seed 7 --out club # saves a sheet of 20 questions and its key
    ./selfquiz --level easy              # prints a new quiz for newcomers
    ./selfquiz --seed 7 --rate           # says how hard quiz 7 is, with no spoilers

`--out` saves A4 pages: the sheet as club/quiz-20-7.svg, and the key as quiz-20-7-key.svg,
quiz-20-7-key-2.svg and so on. A quiz has 5 to 30 questions. Its size and seed are printed at its
top, and give the same quiz again. The exit code is 2 for a wrong option, and 1 if output fails.

If the folder holds a longer key to the same quiz, `--out` removes its leftover pages once the new ones
are saved, and lists each as "Removed quiz-20-7-key-3.svg". It removes nothing else. If a page can't be
saved or removed, it names that page and exits with 1.

The pages are laid out for Helvetica, Arial or Liberation Sans. If a viewer has none of those and
uses a wider font, the key's lines can run into its grids.

## Levels

Most of the time, you can cross out a letter by reading just one question: "Whatever Q2 is, the
first C is Q4 or later. So Q1 is not C." That's a *plain deduction*. When those run out with answers
still missing, you've *stalled*, and have to *look ahead* to a second question: "If Q1 is A, then Q3
is B. If Q3 is B, then Q1 is C. But Q1 would be A."

Only a choice that names one other question and one letter for it, all by itself, starts a look-ahead:

- Any choice of "What is the answer to question 4?"
- A choice that offers another question as the first, the last, the nearest or the one "of these" that
  has a given letter, or the same answer as this one.
- A number of letters from this answer, if just one of A to E is that far away.

No other choice does. A count doesn't, even "exactly 4 of Q2–Q5 are A". Nor does a choice that allows
two letters, such as "Q4 is a vowel", even once one of them is crossed out.

At a stall, the rating tries each choice that starts a look-ahead. It supposes that choice and the one
that it names, and crosses out the first if the second's question then can't be right. It makes all of
these at once, and then goes back to plain deductions. The levels count the stalls of a solver who does
just that, so **a sharper solver may stall less often.** `-s 1270 -l hard` stalls you only once if you
look ahead from Q7's count, and so does `-s 513 -l hard` if you do from a choice with one letter left.

| Level | Solving it that way | With `--level`, its key |
|-|-|-|
| easy | You never stall. | never looks ahead |
| medium | You stall once. | finds its first answer without looking ahead |
| hard | You stall twice or more, but never have to guess. | may look ahead from the start |

`--level` (`-l`) makes a quiz at one of these levels. The level is printed after the seed, and you
need both to get that quiz again. It's in the files' names too, as in quiz-10-7-hard.svg. One seed
gives four unrelated quizzes, one at each level and one without, so you can hand them out together.

`--rate` (`-r`) prints the rating of the quiz that the other options give, in place of the quiz. It
can't be used with `--key` or `--out`. A rating goes by the questions alone. A key takes short cuts,
so it may look ahead where you needn't, even in a quiz without a level that's rated easy.

## The key's order

The key has a section for each next answer. A section gives its plain deductions first and its
look-aheads last, and a closing sentence such as "That leaves D for Q1" comes at its very end.

But the key never uses anything before it's established. So when a plain deduction rests on what a
look-ahead crossed out, that look-ahead comes just before it, along with any that were found earlier.
That happens somewhere in about 4 in 10 keys of ten questions. For a short example, see
`-n 5 --seed 14 --key`.

A list such as "only Q5 and Q6 could be A" names just the questions that still could, at that point in
the key. And the key doesn't look ahead to a choice that it has crossed out. It says "If Q2 is B, then
Q4 is E. But Q4 is not E", which is a plain deduction, and takes its place among the others.

## How sure it is

**Checked on every quiz, by a check that's proved** (src/puzzles.stet, src/reasoning.stet). A quiz
that failed would stop the program before anything was printed or saved. For any quiz that passes:

- Exactly one list of answers gets every question right.
- Under that list, each question has exactly one true choice.
- Each deduction follows from the facts that it cites and the one or two questions that it quotes,
  whatever the rest of the quiz says.
- Each part of an "If… But… So" holds too. A second "If" follows from the first, what comes after
  "But" contradicts the last "If", and "So" crosses out just what the first "If" supposed.
- A deduction cites only what it supposes itself, or what has been established earlier in the key.
- The first deduction crosses out a choice with nothing known, none crosses out a right answer, and
  together they reach every answer.

**Proved:**

- The key's sections take those deductions in order, and every question's answer is in a heading.
  A heading gives only right answers, and only once all the other choices have been crossed out.
- Moving a section's look-aheads toward its end loses no deduction and repeats none. The plain
  deductions keep their order, and so do the look-aheads. That they stay in their section is only
  tested.
- In the key's final order, each "could be" names just the questions that still have such a letter,
  less any that its paragraph supposes to be something else. No second "If" supposes a choice that's
  been crossed out.
- Shortening those lists, or cutting a look-ahead short, drops no deduction and doesn't change what
  any crosses out.
- A section's grid rules out just the choices that have been crossed out so far.
- A quiz has as many questions as were asked for, and no letter answers more than two fifths of them.
- A quiz that's made at a level gets that rating, and an easy one's key has no look-ahead.
- In rating a quiz, the program finds every plain deduction, and no false one. It rates the quiz easy
  exactly when those finish it. Otherwise, it rates it medium only if one round of look-aheads lets
  them finish, and hard only if it doesn't. Finding those look-aheads, and telling whether the quiz is
  finished, are only tested.
- `--out` saves no page after it has begun to print, so closed output can't cut the key short.
- `--out` removes nothing until it has finished saving, nothing if a save failed, and nothing after it
  has begun to print. Which files it removes is only tested.

Both lists are about the questions, deductions and sections as the program holds them. The proofs
start after your options are read, and stop before anything is put into words or drawn. So no sentence
of the key is itself proved, though each paragraph is made from one checked deduction. They take the
meaning of each question from `Question.is_true`, in src/questions.stet.

**Only tested:**

- That the size, seed and level that you give are the ones used, and the ones printed on the quiz.
- That the printed words say what was checked. test/read_as_english.py reads 266 quizzes and keys
  from their English alone, and checks each choice and each sentence.
- That look-aheads come as late as "The key's order" says, and that moving them changes no section's
  heading, grid or closing sentence. Its paragraphs change only in what "could be", or by being cut
  short.
- That the SVG pages hold those words, that the sheet's hint names the question that the key starts
  from, and that each mark in the key's grids is in its own cell.
- That no text on a page overlaps other text or runs off it, by the widths of Helvetica and Arial.
  The title is in a serif font, so for that these widths are only close.
- That a size and seed give the same quiz as in the first release. test/same_quiz_again.py holds
  fingerprints of 861 quizzes, of every size, and of 78 more at the three levels.
- That the search always finds a quiz that passes, with no two questions alike, few of any one kind,
  and at most 6 deductions in each section of its key.
- That the rating finds every look-ahead, and no others. On quizzes of 5 and 6 questions, it's
  compared with a slow model that tries every list of answers.
- That a medium quiz's key reaches its first answer without a look-ahead.
- That a seed's four quizzes have unrelated answers, and never the same list of them.
- That every size has every level within a few seconds, which slow/every_level.py times. The longest
  wait is for a hard quiz of 30 questions: in 6,000 seeds, 0.16 s on average and 1.3 s at worst.
- That `--out` saves every page, removes each of the key's leftover pages, and leaves every other file
  and folder alone.
