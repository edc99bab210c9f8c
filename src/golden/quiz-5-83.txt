The Quiz About Itself
5 questions, seed 83

Every question is about the answers to this quiz, and there is just one way to get them all right.
You never have to guess. The vowels are A and E, and A is 2 letters from C.

Q1   Which is the last question answered C?
     (A) none   (B) Q3     (C) Q1     (D) Q4     (E) Q5

Q2   What is the answer to question 5?
     (A) A      (B) E      (C) D      (D) C      (E) B

Q3   How many of questions 1 to 4 are answered C?
     (A) 1      (B) 2      (C) 3      (D) 4      (E) 0

Q4   What is the answer to question 3?
     (A) B      (B) E      (C) A      (D) D      (E) C

Q5   Which is the first question answered with a vowel?
     (A) Q5     (B) Q4     (C) none   (D) Q2     (E) Q1

The key, in solving order

1.   Q5 is E
     - If Q1 is E, then the last C is Q5. If Q5 is C, then there is no vowel. But Q1 would be E.
       So Q1 is not E.
     - Q1 is A, B, C or D, so the last C is Q1, Q3 or Q4, or there is none. In each case, Q5 is
       not C.
     - If Q2 is A, then Q5 is A. If Q5 is A, then the first vowel is Q5. But Q2 would be A. So Q2
       is not A.
     - If Q2 is C, then Q5 is D. If Q5 is D, then the first vowel is Q2. But Q2 would be C. So Q2
       is not C.
     - If Q2 is E, then Q5 is B. If Q5 is B, then the first vowel is Q4. But Q2 would be E. So Q2
       is not E.
     - Q2 is B or D, so Q5 is C or E. That leaves E for Q5.

2.   Q1 is A
     - Q5 is E, which says that the first vowel is Q1. So Q1 is a vowel. That leaves A for Q1.

3.   Q2 is B
     - If Q2 is D, then Q5 is C. But Q5 is E. So Q2 is not D. That leaves B for Q2.

4.   Q4 is B
     - Q1 is A, which says that there is no C. So Q3 and Q4 are not C.
     - If Q4 is E, then Q3 is C. But Q3 is not C. So Q4 is not E.
     - If Q4 is A, then Q3 is B. If Q3 is B, then exactly 2 of Q1–Q4 are C. But then none of
       Q1–Q4 could be C. So Q4 is not A.
     - If Q4 is D, then Q3 is D. If Q3 is D, then exactly 4 of Q1–Q4 are C. But Q4 would be D,
       and Q3 would be D. So Q4 is not D. That leaves B for Q4.

5.   Q3 is E
     - Q4 is B, which says that Q3 is E.
