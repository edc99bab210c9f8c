The Quiz About Itself
6 questions, seed 2

Every question is about the answers to this quiz, and there is just one way to get them all right.
You never have to guess. The vowels are A and E, and A is 2 letters from C.

Q1   Which is the first question with the same answer as this one? (This one counts.)
     (A) Q5     (B) Q6     (C) Q3     (D) Q2     (E) Q1

Q2   How many letters is this answer from the answer to question 6?
     (A) 2      (B) 1      (C) 4      (D) 3      (E) 0

Q3   How many of questions 2 to 5 are answered with a vowel?
     (A) 1      (B) 0      (C) 3      (D) 2      (E) 4

Q4   Which of these questions is answered C?
     (A) Q6     (B) Q1     (C) Q5     (D) Q2     (E) Q3

Q5   What is the answer to question 1?
     (A) C      (B) A      (C) B      (D) D      (E) E

Q6   How many of questions 3 to 6 are answered D?
     (A) 2      (B) 3      (C) 1      (D) 0      (E) 4
