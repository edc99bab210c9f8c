The Quiz About Itself
5 questions, seed 3

Every question is about the answers to this quiz, and there is just one way to get them all right.
You never have to guess. The vowels are A and E, and A is 2 letters from C.

Q1   How many questions are answered with a vowel?
     (A) 0      (B) 4      (C) 3      (D) 2      (E) 1

Q2   Which is the last question answered E?
     (A) Q1     (B) Q2     (C) Q4     (D) none   (E) Q5

Q3   How many of questions 2 to 5 are answered E?
     (A) 2      (B) 1      (C) 4      (D) 3      (E) 0

Q4   How many questions have the same answer as this one? (This one counts.)
     (A) 4      (B) 5      (C) 2      (D) 3      (E) 1

Q5   Which is the last question answered with a vowel?
     (A) Q5     (B) none   (C) Q3     (D) Q4     (E) Q1

The key, in solving order

1.   Q3 is B
     - If Q3 is C, then exactly 4 of Q2–Q5 are E. But Q3 would be C. So Q3 is not C.
     - If Q3 is E, then none of Q2–Q5 is E. But Q3 would be E. So Q3 is not E.
     - If Q5 is E, then the last vowel is Q1. But Q5 would be E. So Q5 is not E.
     - If Q2 is E, then the last E is Q5. But Q5 is not E. So Q2 is not E.
     - If Q3 is A or D, then exactly 2 or 3 of Q2–Q5 are E. But then among Q2–Q5, only Q4 could
       be E. So Q3 is not A or D. That leaves B for Q3.

2.   Q4 is E
     - Q3 is B, which says that exactly 1 of Q2–Q5 is E. We know that among Q2–Q5, only Q4 could
       be E. So Q4 is E.

3.   Q2 is C
     - If Q2 is A, B or D, then the last E is Q1 or Q2, or there is none. But Q4 is E. So Q2 is
       not A, B or D. That leaves C for Q2.

4.   Q1 is D
     - Q4 is E, which says that exactly 1 answer is E. We know that Q4 is E. So Q1 is not E.
     - If Q1 is A, then no answer is a vowel. But Q1 would be A. So Q1 is not A.
     - If Q1 is B or C, then exactly 3 or 4 answers are vowels. But then only Q4 and Q5 could be
       vowels. So Q1 is not B or C. That leaves D for Q1.

5.   Q5 is A
     - Q1 is D, which says that exactly 2 answers are vowels. We know that only Q4 and Q5 could
       be vowels. So Q5 is a vowel. That leaves A for Q5.
