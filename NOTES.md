# Notes

## Open questions
- **What counts as a consistent list?** The spec doesn't say whether a list is spoiled when a second
  choice is true beside the chosen one. Here it isn't: a list is consistent if every chosen choice is
  true. That reading admits more lists, so a quiz with one solution under it has one under either.
- **Must the opening deduction settle a whole answer?** Here it only has to cross out a choice with
  nothing known beforehand. The first answer then follows within a few more deductions.

## Rules that must always hold
1. There is exactly one way to get every question right.
2. With the right answers filled in, each question has exactly one true choice.
3. The key never uses an answer, or a crossed-out choice, before it has established it.
4. Every deduction in the key really follows, and together they reach every answer.
5. I can always get started: a quiz with no opening deduction is never handed out.
6. The words on the sheet and in the key mean what the program reasoned about.
