The Quiz About Itself
5 questions, seed 66, level hard

Every question is about the answers to this quiz, and there is just one way to get them all right.
You never have to guess. The vowels are A and E, and A is 2 letters from C.

Q1   What is the answer to question 2?
     (A) E      (B) A      (C) C      (D) D      (E) B

Q2   How many questions are answered E?
     (A) 4      (B) 2      (C) 1      (D) 3      (E) 0

Q3   How many letters is this answer from the answer to question 2?
     (A) 0      (B) 2      (C) 1      (D) 4      (E) 3

Q4   What is the answer to question 5?
     (A) C      (B) E      (C) A      (D) D      (E) B

Q5   Which is the nearest earlier question answered with a vowel?
     (A) Q2     (B) Q3     (C) Q4     (D) Q1     (E) none

The key, in solving order

1.   Q1 is E
     - Whatever Q3 is, Q2 is 0 letters from A, 2 letters from B, 1 letter from C, 4 letters from
       D or 3 letters from E. In each case, Q2 is A, B or D.
     - If Q1 is C, then Q2 is C. But Q2 is not C. So Q1 is not C.
     - If Q1 is A, then Q2 is E. But Q2 is not E. So Q1 is not A.
     - If Q1 is B, then Q2 is A. If Q2 is A, then exactly 4 answers are E. But then only Q3, Q4
       and Q5 could be E. So Q1 is not B.
     - If Q4 is E, then Q5 is B. If Q5 is B, then the last vowel before Q5 is Q3. But Q4 would be
       E. So Q4 is not E.
     - If Q1 is D, then Q2 is D. If Q2 is D, then exactly 3 answers are E. But then only Q3 and
       Q5 could be E. So Q1 is not D. That leaves E for Q1.

2.   Q2 is B
     - Q1 is E, which says that Q2 is B.

3.   Q3 is E
     - If Q5 is E, then there is no vowel before Q5. But Q1 is a vowel. So Q5 is not E.
     - Q2 is B, which says that exactly 2 answers are E. We know that only Q1 and Q3 could be E.
       So Q3 is E.

4.   Q4 is A
     - If Q4 is B, then Q5 is E. But Q5 is not E. So Q4 is not B.
     - If Q4 is C, then Q5 is A. If Q5 is A, then the last vowel before Q5 is Q2. But Q3 is a
       vowel. So Q4 is not C.
     - If Q4 is D, then Q5 is D. If Q5 is D, then the last vowel before Q5 is Q1. But Q3 is a
       vowel. So Q4 is not D. That leaves A for Q4.

5.   Q5 is C
     - Q4 is A, which says that Q5 is C.
