The Quiz About Itself
5 questions, seed 78

Every question is about the answers to this quiz, and there is just one way to get them all right.
You never have to guess. The vowels are A and E, and A is 2 letters from C.

Q1   What is the answer to question 4?
     (A) E      (B) C      (C) B      (D) A      (E) D

Q2   How many of questions 1 to 4 are answered C?
     (A) 2      (B) 1      (C) 3      (D) 4      (E) 0

Q3   What is the answer to question 1?
     (A) B      (B) E      (C) C      (D) A      (E) D

Q4   Which is the first question answered with a vowel?
     (A) Q3     (B) Q5     (C) Q4     (D) Q2     (E) Q1

Q5   Which is the nearest earlier question with the same answer as this one?
     (A) Q3     (B) Q4     (C) none   (D) Q2     (E) Q1

The key, in solving order

1.   Q5 is C
     - If Q1 is B, then Q4 is C. If Q4 is C, then the first vowel is Q4. But Q4 would be C. So Q1
       is not B.
     - If Q1 is E, then Q4 is D. If Q4 is D, then the first vowel is Q2. But Q1 would be E. So Q1
       is not E.
     - If Q5 is E, then the last E before Q5 is Q1. But Q1 is not E. So Q5 is not E.
     - If Q5 is B, then the last B before Q5 is Q4. If Q4 is B, then the first vowel is Q5. But
       Q5 would be B. So Q5 is not B.
     - If Q5 is D, then the last D before Q5 is Q2. If Q2 is D, then exactly 4 of Q1–Q4 are C.
       But Q2 would be D. So Q5 is not D.
     - If Q5 is A, then the last A before Q5 is Q3. If Q3 is A, then Q1 is B. But Q1 is not B. So
       Q5 is not A. That leaves C for Q5.

2.   Q2 is E
     - Q5 is C, which says that there is no C before Q5. So Q1–Q4 are not C.
     - Q1 is A, C or D, so Q4 is A, B or E.
     - If Q2 is D, then exactly 4 of Q1–Q4 are C. But Q2 would be D. So Q2 is not D.
     - If Q2 is A or B, then exactly 1 or 2 of Q1–Q4 are C. But then none of Q1–Q4 could be C. So
       Q2 is not A or B. That leaves E for Q2.

3.   Q1 is A
     - If Q1 is D, then Q4 is A. If Q4 is A, then the first vowel is Q3. But Q2 is a vowel. So Q1
       is not D. That leaves A for Q1.

4.   Q4 is E
     - Q1 is A, which says that Q4 is E.

5.   Q3 is D
     - If Q3 is A, B or E, then Q1 is B, D or E. But Q1 is A. So Q3 is not A, B or E. That leaves
       D for Q3.
