The Quiz About Itself
5 questions, seed 142

Every question is about the answers to this quiz, and there is just one way to get them all right.
You never have to guess. The vowels are A and E, and A is 2 letters from C.

Q1   Which is the first question answered A?
     (A) Q3     (B) Q5     (C) Q4     (D) Q1     (E) Q2

Q2   What is the answer to question 1?
     (A) E      (B) A      (C) B      (D) C      (E) D

Q3   What is the answer to question 5?
     (A) C      (B) B      (C) E      (D) D      (E) A

Q4   How many questions have the same answer as this one? (This one counts.)
     (A) 3      (B) 4      (C) 1      (D) 5      (E) 2

Q5   Which is the first question answered E?
     (A) Q3     (B) none   (C) Q5     (D) Q4     (E) Q2

The key, in solving order

1.   Q1 is B
     - If Q1 is A, then the first A is Q3. But Q1 would be A. So Q1 is not A.
     - If Q1 is D, then the first A is Q1. But Q1 would be D. So Q1 is not D.
     - Whatever Q5 is, the first E is Q2, Q3, Q4 or Q5, or there is none. In each case, Q1 is not
       E.
     - Q1 is B or C, so the first A is Q4 or Q5. Either way, Q2 is not A.
     - If Q3 is A, then Q5 is C. If Q5 is C, then the first E is Q5. But Q5 would be C. So Q3 is
       not A.
     - If Q1 is C, then the first A is Q4. If Q4 is A, then exactly 3 answers are A. But then
       only Q4 and Q5 could be A. So Q1 is not C. That leaves B for Q1.

2.   Q5 is A
     - Q1 is B, which says that the first A is Q5. So Q4 is not A, and Q5 is A.

3.   Q3 is E
     - Q5 is A, which says that the first E is Q3. So Q2 is not E, and Q3 is E.

4.   Q2 is C
     - If Q2 is B or D, then Q1 is A or C. But Q1 is B. So Q2 is not B or D. That leaves C for
       Q2.

5.   Q4 is E
     - If Q4 is B, then exactly 4 answers are B. But only Q1 and Q4 could be B. So Q4 is not B.
     - If Q4 is C, then exactly 1 answer is C. But Q2 is C, and Q4 would be C. So Q4 is not C.
     - If Q4 is D, then exactly 5 answers are D. But Q1 is not D. So Q4 is not D. That leaves E
       for Q4.
