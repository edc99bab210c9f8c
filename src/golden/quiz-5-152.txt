The Quiz About Itself
5 questions, seed 152

Every question is about the answers to this quiz, and there is just one way to get them all right.
You never have to guess. The vowels are A and E, and A is 2 letters from C.

Q1   How many letters is this answer from the answer to question 2?
     (A) 3      (B) 2      (C) 1      (D) 4      (E) 0

Q2   How many questions are answered E?
     (A) 3      (B) 2      (C) 0      (D) 1      (E) 4

Q3   How many questions are answered C?
     (A) 2      (B) 1      (C) 3      (D) 5      (E) 4

Q4   Which is the first question answered with a vowel?
     (A) Q3     (B) Q4     (C) Q5     (D) Q2     (E) Q1

Q5   Which is the first question answered C?
     (A) none   (B) Q4     (C) Q5     (D) Q3     (E) Q2

The key, in solving order

1.   Q2 is D
     - If Q1 is D, then Q2 is 4 letters from D. But there is no such letter. So Q1 is not D.
     - Whatever Q5 is, the first C is Q2, Q3, Q4 or Q5, or there is none. In each case, Q1 is not
       C.
     - Q1 is A, B or E, so Q2 is 3 letters from A, 2 letters from B or 0 letters from E. In each
       case, Q2 is D or E.
     - If Q3 is E, then exactly 4 answers are C. But then only Q4 and Q5 could be C. So Q3 is not
       E.
     - If Q5 is E, then the first C is Q2. But Q2 is not C. So Q5 is not E.
     - If Q2 is E, then exactly 4 answers are E. But only Q1, Q2 and Q4 could be E. So Q2 is not
       E. That leaves D for Q2.

2.   Q4 is E
     - If Q1 is E, then Q2 is 0 letters from E. But Q2 is D. So Q1 is not E.
     - Q2 is D, which says that exactly 1 answer is E. We know that only Q4 could be E. So Q4 is
       E.
     - If Q5 is B, then the first C is Q4. But Q4 is not C. So Q5 is not B.
     - If Q5 is D, then the first C is Q3. If Q3 is C, then exactly 3 answers are C. But then
       only Q3 could be C. So Q5 is not D.

3.   Q1 is A
     - Q4 is E, which says that the first vowel is Q1. So Q1 is a vowel. That leaves A for Q1.

4.   Q3 is B
     - If Q3 is A, then exactly 2 answers are C. But then only Q5 could be C. So Q3 is not A.
     - If Q3 is C, then exactly 3 answers are C. But only Q3 and Q5 could be C. So Q3 is not C.
     - If Q3 is D, then exactly 5 answers are C. But Q3 would be D. So Q3 is not D. That leaves B
       for Q3.

5.   Q5 is C
     - Q3 is B, which says that exactly 1 answer is C. We know that only Q5 could be C. So Q5 is
       C.
