The Quiz About Itself
5 questions, seed 50

Every question is about the answers to this quiz, and there is just one way to get them all right.
You never have to guess. The vowels are A and E, and A is 2 letters from C.

Q1   How many of questions 1 to 4 are answered with a vowel?
     (A) 3      (B) 1      (C) 4      (D) 2      (E) 0

Q2   What is the answer to question 5?
     (A) E      (B) C      (C) B      (D) A      (E) D

Q3   What is the answer to question 1?
     (A) A      (B) E      (C) B      (D) C      (E) D

Q4   Which letter is the answer exactly twice?
     (A) D      (B) E      (C) C      (D) A      (E) B

Q5   Which is the last question answered with a vowel?
     (A) Q4     (B) Q5     (C) Q1     (D) Q2     (E) none

The key, in solving order

1.   Q3 is C
     - If Q5 is A, then the last vowel is Q4. But Q5 would be A. So Q5 is not A.
     - If Q5 is B, then the last vowel is Q5. But Q5 would be B. So Q5 is not B.
     - If Q5 is E, then there is no vowel. But Q5 would be E. So Q5 is not E.
     - Q5 is C or D, so the last vowel is Q1 or Q2. Either way, Q3 and Q4 are not vowels.
     - If Q3 is B, then Q1 is E. If Q1 is E, then none of Q1–Q4 is a vowel. But Q1 would be E. So
       Q3 is not B.
     - If Q3 is D, then Q1 is C. If Q1 is C, then exactly 4 of Q1–Q4 are vowels. But Q3 would be
       D, and Q1 would be C. So Q3 is not D. That leaves C for Q3.

2.   Q1 is B
     - Q3 is C, which says that Q1 is B.

3.   Q5 is D
     - If Q5 is C, then the last vowel is Q1. But Q1 is B. So Q5 is not C. That leaves D for Q5.

4.   Q2 is E
     - Q1 is B, which says that exactly 1 of Q1–Q4 is a vowel. We know that among Q1–Q4, only Q2
       could be a vowel. So Q2 is a vowel.
     - If Q2 is A, then Q5 is E. But Q5 is D. So Q2 is not A. That leaves E for Q2.

5.   Q4 is C
     - If Q4 is B, then exactly 2 answers are E. But then only Q2 could be E. So Q4 is not B.
     - If Q4 is D, then exactly 2 answers are A. But then no answer could be A. So Q4 is not D.
       That leaves C for Q4.
