# Notes

## Rules that must always hold
1. There is exactly one way to get every question right, and with those answers filled in, each question
   has exactly one true choice. A list of answers counts as a way if every chosen choice is true, even
   if a second choice is true too.
2. Every deduction in the key really follows from what it cites and the questions that it quotes, and
   together they reach every answer. None uses an answer, or a crossed-out choice, before the key has
   established it.
3. A quiz with no opening deduction is never handed out. That deduction only has to cross out a choice,
   and needn't settle a whole answer.
4. The words on the sheet and in the key mean what the program reasoned about.
5. A size and seed, with a level or without one, give the same questions and choices again, in every
   later version too. The key's wording and the pages' layout may change.
6. A quiz is as hard as its label says: plain deductions finish an easy one, a medium one stalls exactly
   once, and a hard one at least twice. Stalls are counted as README.md says under "Levels".
7. No "could be" and no second "If" names a choice that the key has already crossed out.
8. After a successful save, the folder has this quiz's current pages and no older ones, and every other
   file is untouched.

## Other rules
These are the ones that neither SPEC.md nor README.md gives.

### Quizzes
- Every question has five different choices, A to E, in no particular order.
- No one kind of question appears more than twice in up to 10 questions, 3 times in up to 20, or 4 times
  in up to 30. There are 13 kinds, as `Style` in src/drafting.stet lists them: "the first B" and "the
  first vowel" are different kinds.
- A quiz is thrown away, and another begun, after 400 alterations that bring no new answer. With a
  level, it first has 400 alterations to reach that rating, or it's thrown away too.
- Quizzes of different sizes are unrelated, even if they have the same seed.

### Ratings
- A plain deduction crosses out a letter, of any question, if no list made from the letters still
  standing has that letter and gets the question that's being read right.
- A look-ahead supposes just its two choices, and nothing else that the first one says.

### The key
- A deduction looks at most one question ahead.
- Choices that fail for a like reason share a paragraph, but each counts toward a section's 6 deductions.
- A section is never split to keep its look-aheads last, so one can follow the paragraph that gives the
  section's answer.
- "That leaves D for Q1" is left out for an answer that one of the section's paragraphs states.
- A look-ahead that's cut short says "But Q4 is not E" even if Q4's answer is known. It stays a
  paragraph of its own, and never moves past another plain deduction.
- All the look-aheads that can be cut short are cut at once, and then the section is put in order again.
  If that leaves another behind what crosses out its second "If", it's cut short in its turn.
- A paragraph that goes through a question's choices, as in "Q1 is A, C or D, so…" or "Whatever Q1 is",
  may include one that's been crossed out, since it's still true.

### Saving
- The leftover pages are this quiz's key pages that are numbered past the new last one, even after a gap.
  - A folder is never one, and nor is a name that the program would never write, such as one that ends
    "-key-02.svg", "-key-1.svg" or in a number too large for 63 bits.
  - A link that has such a page's name is removed, and what it leads to is left alone.
- `--out` lists the files that it saved, and after them those that it removed, in page order. If one
  can't be saved or removed, it lists nothing.
