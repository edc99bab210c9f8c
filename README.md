# The Quiz About Itself

`selfquiz` makes multiple-choice quizzes for a puzzle club. Every question is about the quiz's own
answers, so nobody needs any outside knowledge. There's just one way to get every question right, and
you can find it without guessing. Each quiz comes with a key that explains its answers in solving order.

## Make a quiz

Build the program with `stet build -o selfquiz`. Then ask for a short, easy quiz and its key:

    ./selfquiz --questions 5 --seed 7 --level easy --key

It prints this, and then the key's other four sections:

    The Quiz About Itself
    5 questions, seed 7, level easy

    Every question is about the answers to this quiz, and there is just one way to get them all right.
    You never have to guess. The vowels are A and E, and A is 2 letters from C.

    Q1   How many questions have the same answer as this one? (This one counts.)
         (A) 1      (B) 3      (C) 2      (D) 5      (E) 4

    Q2   How many letters is this answer from the answer to question 3?
         (A) 0      (B) 3      (C) 1      (D) 2      (E) 4

    Q3   Which is the first question with the same answer as this one? (This one counts.)
         (A) Q3     (B) Q4     (C) Q1     (D) Q2     (E) Q5

    Q4   How many of questions 2 to 5 are answered with a vowel?
         (A) 0      (B) 2      (C) 1      (D) 3      (E) 4

    Q5   Which is the last question with the same answer as this one? (This one counts.)
         (A) none   (B) Q3     (C) Q5     (D) Q1     (E) Q2

    The key, in solving order

    1.   Q5 is C
         - If Q5 is A, then there is no A. But Q5 would be A. So Q5 is not A.
         - If Q5 is B, then the last B is Q3. But Q5 would be B. So Q5 is not B.
         - If Q5 is D, then the last D is Q1. But Q5 would be D. So Q5 is not D.
         - If Q5 is E, then the last E is Q2. But Q5 would be E. So Q5 is not E. That leaves C for
           Q5.

Run `./selfquiz` by itself for a new quiz of 10 questions. The second line of any quiz gives its size,
its seed and its level, if it has one. Those give the same quiz again, so you can fetch the key later.

## Save the pages for printing

Name a folder with `--out`, and the program makes it if it's missing:

    ./selfquiz --questions 5 --seed 7 --level easy --out club

It saves A4 pages as SVG files, which you can print from a web browser, and lists them:

    Saved quiz-5-7-easy.svg
    Saved quiz-5-7-easy-key.svg

The first is the sheet to hand out. It has a grid to work in, and a hint at where to start, upside down
at its foot. The second is the key, which is saved with or without `--key`. It begins with all the
answers, for marking. A longer key goes on in files that end in -key-2.svg, -key-3.svg and so on.

Many quizzes can share a folder, since saving replaces only the pages of the same quiz. If the folder
holds a longer key to that quiz, `--out` removes its leftover pages once the new ones are saved, and
lists each as "Removed quiz-5-7-easy-key-2.svg". It removes nothing else. If a page can't be saved or
removed, it names that page and stops.

The pages are laid out for Helvetica, Arial or Liberation Sans. If a viewer has none of those and
uses a wider font, the key's lines can run into its grids.

## Options

| Option | What it does |
|-|-|
| `-n`, `--questions N` | It sets the quiz's size, from 5 to 30 questions. The default is 10. |
| `-s`, `--seed N` | It picks the quiz. Without it, you get a new one. |
| `-l`, `--level LEVEL` | It makes the quiz easy, medium or hard. |
| `-k`, `--key` | It prints the key after the quiz. |
| `-o`, `--out FOLDER` | It saves the sheet and the key, in place of printing them. |
| `-r`, `--rate` | It prints just the quiz's size, seed and any level, and then its rating, so it spoils nothing. It can't be used with `--key` or `--out`. |

The exit code is 2 for a wrong option, and 1 if something can't be printed, saved or removed.

## Levels

Choose easy for newcomers. One seed gives four unrelated quizzes, one at each level and one without, so
you can hand them out together.

Most of the time, you can cross out a letter by reading just one question: "Whatever Q2 is, the
first C is Q4 or later. So Q1 is not C." That's a *plain deduction*. When those run out with answers
still missing, you've *stalled*, and have to *look ahead* to a second question: "If Q1 is A, then Q3
is B. If Q3 is B, then Q1 is C. But Q1 would be A."

| Level | A solver | With `--level`, its key |
|-|-|-|
| easy | never stalls | never looks ahead |
| medium | stalls once | finds its first answer without looking ahead |
| hard | stalls twice or more, but never has to guess | may look ahead from the start |

Only a choice that names one other question and one letter for it, all by itself, starts a look-ahead:

- Any choice of "What is the answer to question 4?"
- A choice that offers another question as the first, the last, the nearest or the one "of these" that
  has a given letter, or the same answer as this one.
- A number of letters from this answer, if just one of A to E is that far away.

No other choice does. A count doesn't, even "exactly 4 of Q2–Q5 are A". Nor does a choice that allows
two letters, such as "Q4 is a vowel", even once one of them is crossed out.

At a stall, the rating tries each choice that starts a look-ahead. It supposes that choice and the one
that it names, and crosses out the first if the second's question then can't be right. It makes all of
these at once, and then goes back to plain deductions. The levels count the stalls of a solver who does
just that, so **a sharper solver may stall less often.** `-s 1270 -l hard` stalls you only once if you
look ahead from Q7's count, and so does `-s 513 -l hard` if you do from a choice with one letter left.

A rating goes by the questions alone. A key takes short cuts, so it may look ahead where you needn't,
even in a quiz without a level that's rated easy.

## The key's order

The key has a section for each next answer. A section gives its plain deductions first and its
look-aheads last, and a closing sentence such as "That leaves D for Q1" comes at its very end.

But the key never uses anything before it's established. So when a plain deduction rests on what a
look-ahead crossed out, that look-ahead comes just before it, along with any that were found earlier.
That happens somewhere in about 4 in 10 keys of ten questions. For a short example, see
`-n 5 --seed 14 --key`.

A list such as "only Q5 and Q6 could be A" names just the questions that still could, at that point in
the key. And the key doesn't look ahead to a choice that it has crossed out. It says "If Q2 is B, then
Q4 is E. But Q4 is not E", which is a plain deduction, and takes its place among the others.

## How sure it is

The program hides a list of answers, writes questions around it, and alters them until a chain of
deductions runs from a foothold to the last answer. That chain becomes the key, as src/key_making.stet
describes. Each rule below is made sure of in one or more of three ways:

- **Checked** means that every quiz goes through a check, and that the check is proved to let through
  only quizzes that keep the rule (src/puzzles.stet, src/reasoning.stet). A quiz that failed would stop
  the program before anything was printed or saved.
- **Proved** means that the compiler has shown that the code always keeps the rule.
- **Only tested** means that it has held in every case that the tests try.

The checks and proofs are about the questions, deductions and sections as the program holds them. They
start after your options are read, and stop before anything is put into words or drawn. So no sentence
of the key is itself proved, though each paragraph is made from one checked deduction. They take the
meaning of each question from `Question.is_true`, in src/questions.stet.

### There is one solution

- **Checked:** Exactly one list of answers gets every question right. Under that list, each question
  has exactly one true choice.

### The key's reasoning holds

- **Checked:** Each deduction follows from the facts that it cites and the one or two questions that it
  quotes, whatever the rest of the quiz says. It cites only what it supposes itself, or what has been
  established earlier in the key.
- **Checked:** Each part of an "If… But… So" holds too. A second "If" follows from the first, what comes
  after "But" contradicts the last "If", and "So" crosses out just what the first "If" supposed.
- **Checked:** The first deduction crosses out a choice with nothing known, none crosses out a right
  answer, and together they reach every answer.

### The key goes in solving order

- **Proved:** The key's sections take the deductions in order, and every question's answer is in a
  heading. A heading gives only right answers, and only once all the other choices have been crossed
  out. A section's grid rules out just the choices that have been crossed out so far.
- **Proved:** Moving a section's look-aheads toward its end loses no deduction and repeats none. The
  plain deductions keep their order, and so do the look-aheads.
- **Only tested:** Look-aheads stay in their section, and come as late as "The key's order" says. Moving
  them changes no section's heading, grid or closing sentence. Its paragraphs change only in what "could
  be", or by being cut short.

### The key doesn't go back on its word

- **Proved:** In the key's final order, each "could be" names just the questions that still have such a
  letter, less any that its paragraph supposes to be something else. No second "If" supposes a choice
  that's been crossed out.
- **Proved:** Shortening those lists, or cutting a look-ahead short, drops no deduction and doesn't
  change what any crosses out.

### A quiz is as hard as its level says

- **Proved:** A quiz that's made at a level gets that rating, and an easy one's key has no look-ahead.
- **Proved:** In rating a quiz, the program finds every plain deduction, and no false one. It rates the
  quiz easy exactly when those finish it. Otherwise, it rates it medium only if one round of look-aheads
  lets them finish, and hard only if it doesn't.
- **Only tested:** The rating finds every look-ahead and no others, and tells rightly whether the quiz
  is finished. On quizzes of 5 and 6 questions, it's compared with a slow model that tries every list of
  answers.
- **Only tested:** A medium quiz's key reaches its first answer without a look-ahead.

### You get the quiz that you ask for, and can get it again

- **Proved:** A quiz has as many questions as were asked for.
- **Only tested:** The size, seed and level that you give are the ones used, and the ones printed on the
  quiz.
- **Only tested:** A size and seed give the same quiz as in the first release. test/same_quiz_again.py
  holds fingerprints of 861 quizzes, of every size, and of 78 more at the three levels.
- **Only tested:** The search always finds a quiz that passes the check, and every size has every level
  within a few seconds, which slow/every_level.py times. The longest wait is for a hard quiz of 30
  questions. In 6,000 seeds, that took 0.16 s on average and 1.3 s at worst.

### Quizzes are varied

- **Proved:** No letter answers more than two fifths of the questions.
- **Only tested:** A quiz has no two questions alike, few of any one kind, and at most 6 deductions in
  each section of its key. A seed's four quizzes have unrelated answers, and never the same list of them.

### The words and pages say what was checked

- **Only tested:** The printed words say what was checked. test/read_as_english.py reads 266 quizzes and
  keys from their English alone, and checks each choice and each sentence.
- **Only tested:** The SVG pages hold those words, the sheet's hint names the question that the key
  starts from, and each mark in the key's grids is in its own cell.
- **Only tested:** No text on a page overlaps other text or runs off it, by the widths of Helvetica and
  Arial. The title is in a serif font, so for that these widths are only close.

### Saving leaves your other files alone

- **Proved:** `--out` saves and removes no page after it has begun to print, so closed output can't cut
  the key short. It removes nothing until it has finished saving, and nothing if a save failed.
- **Only tested:** `--out` saves every page, removes each of the key's leftover pages, and leaves every
  other file and folder alone.

To run the proofs and the tests, use `stet prove --thorough` and `stet test --thorough --scripts`.
