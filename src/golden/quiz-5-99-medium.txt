The Quiz About Itself
5 questions, seed 99, level medium

Every question is about the answers to this quiz, and there is just one way to get them all right.
You never have to guess. The vowels are A and E, and A is 2 letters from C.

Q1   Which is the first question answered C?
     (A) Q2     (B) none   (C) Q5     (D) Q1     (E) Q4

Q2   How many letters is this answer from the answer to question 1?
     (A) 1      (B) 2      (C) 3      (D) 0      (E) 4

Q3   How many of questions 2 to 5 are answered E?
     (A) 1      (B) 4      (C) 2      (D) 0      (E) 3

Q4   What is the answer to question 5?
     (A) B      (B) C      (C) D      (D) E      (E) A

Q5   How many questions are answered A?
     (A) 5      (B) 2      (C) 1      (D) 4      (E) 3

The key, in solving order

1.   Q1 is B
     - If Q1 is D, then the first C is Q1. But Q1 would be D. So Q1 is not D.
     - If Q2 is C, then Q1 is 3 letters from C. But there is no such letter. So Q2 is not C.
     - Whatever Q2 is, Q1 is 1 letter from A, 2 letters from B, 3 letters from C, 0 letters from
       D or 4 letters from E. In each case, Q1 is A, B or D.
     - If Q1 is A, then the first C is Q2. But Q2 is not C. So Q1 is not A. That leaves B for Q1.

2.   Q2 is A
     - If Q2 is B, D or E, then Q1 is 2 letters from B, 0 letters from D or 4 letters from E. But
       Q1 is B. So Q2 is not B, D or E. That leaves A for Q2.

3.   Q4 is A
     - Q1 is B, which says that there is no C. So Q3, Q4 and Q5 are not C.
     - If Q4 is B, then Q5 is C. But Q5 is not C. So Q4 is not B.
     - If Q4 is D, then Q5 is E. If Q5 is E, then exactly 3 answers are A. But then only Q2 and
       Q3 could be A. So Q4 is not D.
     - If Q4 is E, then Q5 is A. If Q5 is A, then exactly 5 answers are A. But Q4 would be E. So
       Q4 is not E. That leaves A for Q4.

4.   Q5 is B
     - Q4 is A, which says that Q5 is B.

5.   Q3 is D
     - Q5 is B, which says that exactly 2 answers are A. We know that Q2 and Q4 are A. So Q3 is
       not A.
     - If Q3 is B, then exactly 4 of Q2–Q5 are E. But Q3 would be B. So Q3 is not B.
     - If Q3 is E, then exactly 3 of Q2–Q5 are E. But among Q2–Q5, only Q3 could be E. So Q3 is
       not E. That leaves D for Q3.
