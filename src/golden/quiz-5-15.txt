The Quiz About Itself
5 questions, seed 15

Every question is about the answers to this quiz, and there is just one way to get them all right.
You never have to guess. The vowels are A and E, and A is 2 letters from C.

Q1   Which is the last question answered A?
     (A) none   (B) Q5     (C) Q4     (D) Q3     (E) Q1

Q2   How many questions have the same answer as this one? (This one counts.)
     (A) 3      (B) 1      (C) 2      (D) 4      (E) 5

Q3   Which is the first question answered A?
     (A) Q1     (B) Q2     (C) Q5     (D) Q4     (E) none

Q4   How many of questions 1 to 4 are answered A?
     (A) 1      (B) 3      (C) 0      (D) 2      (E) 4

Q5   How many questions are answered B?
     (A) 4      (B) 3      (C) 5      (D) 2      (E) 1

The key, in solving order

1.   Q1 is C
     - If Q1 is A, then there is no A. But Q1 would be A. So Q1 is not A.
     - If Q1 is E, then the last A is Q1. But Q1 would be E. So Q1 is not E.
     - If Q3 is A, then the first A is Q1. But Q1 is not A. So Q3 is not A.
     - If Q4 is B, then exactly 3 of Q1–Q4 are A. But then among Q1–Q4, only Q2 could be A. So Q4
       is not B.
     - If Q1 is D, then the last A is Q3. But Q3 is not A. So Q1 is not D.
     - If Q1 is B, then the last A is Q5. If Q5 is A, then exactly 4 answers are B. But then only
       Q1, Q2 and Q3 could be B. So Q1 is not B. That leaves C for Q1.

2.   Q4 is A
     - Q1 is C, which says that the last A is Q4. So Q4 is A, and Q5 is not A.

3.   Q3 is D
     - If Q3 is C or E, then the first A is Q5, or there is none. But Q4 is A. So Q3 is not C or
       E.
     - If Q3 is B, then the first A is Q2. If Q2 is A, then exactly 3 answers are A. But then
       only Q2 and Q4 could be A. So Q3 is not B. That leaves D for Q3.

4.   Q5 is E
     - If Q5 is B, then exactly 3 answers are B. But only Q2 and Q5 could be B. So Q5 is not B.
     - If Q5 is C, then exactly 5 answers are B. But Q5 would be C. So Q5 is not C.
     - If Q5 is D, then exactly 2 answers are B. But then only Q2 could be B. So Q5 is not D.
       That leaves E for Q5.

5.   Q2 is B
     - Q5 is E, which says that exactly 1 answer is B. We know that only Q2 could be B. So Q2 is
       B.
