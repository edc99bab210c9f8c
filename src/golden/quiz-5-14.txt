The Quiz About Itself
5 questions, seed 14

Every question is about the answers to this quiz, and there is just one way to get them all right.
You never have to guess. The vowels are A and E, and A is 2 letters from C.

Q1   Which is the first question answered D?
     (A) Q4     (B) Q5     (C) none   (D) Q2     (E) Q1

Q2   How many letters is this answer from the answer to question 3?
     (A) 0      (B) 1      (C) 4      (D) 2      (E) 3

Q3   How many letters is this answer from the answer to question 5?
     (A) 3      (B) 1      (C) 2      (D) 0      (E) 4

Q4   What is the answer to question 5?
     (A) E      (B) B      (C) A      (D) C      (E) D

Q5   Which is the nearest earlier question answered E?
     (A) Q1     (B) Q4     (C) Q2     (D) none   (E) Q3

The key, in solving order

1.   Q5 is C
     - If Q4 is B, then Q5 is B. If Q5 is B, then the last E before Q5 is Q4. But Q4 would be B.
       So Q4 is not B.
     - If Q4 is E, then Q5 is D. If Q5 is D, then there is no E before Q5. But Q4 would be E. So
       Q4 is not E.
     - Q4 is A, C or D, so Q5 is A, C or E.
     - If Q5 is A, then the last E before Q5 is Q1. If Q1 is E, then the first D is Q1. But Q1
       would be E. So Q5 is not A.
     - If Q5 is E, then the last E before Q5 is Q3. If Q3 is E, then Q5 is 4 letters from E. But
       Q5 would be E. So Q5 is not E. That leaves C for Q5.

2.   Q2 is E
     - Q5 is C, which says that the last E before Q5 is Q2. So Q2 is E, and Q3 is not E.

3.   Q3 is B
     - Q2 is E, which says that Q3 is 3 letters from E. So Q3 is B.

4.   Q4 is D
     - If Q4 is A or C, then Q5 is A or E. But Q5 is C. So Q4 is not A or C. That leaves D for
       Q4.

5.   Q1 is A
     - If Q1 is B or C, then the first D is Q5, or there is none. But Q4 is D. So Q1 is not B or
       C.
     - If Q1 is D, then the first D is Q2. But Q1 would be D. So Q1 is not D.
     - If Q1 is E, then the first D is Q1. But Q1 would be E. So Q1 is not E. That leaves A for
       Q1.
