The Quiz About Itself
5 questions, seed 7, level easy

Every question is about the answers to this quiz, and there is just one way to get them all right.
You never have to guess. The vowels are A and E, and A is 2 letters from C.

Q1   How many questions have the same answer as this one? (This one counts.)
     (A) 1      (B) 3      (C) 2      (D) 5      (E) 4

Q2   How many letters is this answer from the answer to question 3?
     (A) 0      (B) 3      (C) 1      (D) 2      (E) 4

Q3   Which is the first question with the same answer as this one? (This one counts.)
     (A) Q3     (B) Q4     (C) Q1     (D) Q2     (E) Q5

Q4   How many of questions 2 to 5 are answered with a vowel?
     (A) 0      (B) 2      (C) 1      (D) 3      (E) 4

Q5   Which is the last question with the same answer as this one? (This one counts.)
     (A) none   (B) Q3     (C) Q5     (D) Q1     (E) Q2

The key, in solving order

1.   Q5 is C
     - If Q5 is A, then there is no A. But Q5 would be A. So Q5 is not A.
     - If Q5 is B, then the last B is Q3. But Q5 would be B. So Q5 is not B.
     - If Q5 is D, then the last D is Q1. But Q5 would be D. So Q5 is not D.
     - If Q5 is E, then the last E is Q2. But Q5 would be E. So Q5 is not E. That leaves C for
       Q5.

2.   Q3 is A
     - Whatever Q2 is, Q3 is 0 letters from A, 3 letters from B, 1 letter from C, 2 letters from
       D or 4 letters from E. In each case, Q3 is not C.
     - If Q3 is B, then the first B is Q4. But Q3 would be B. So Q3 is not B.
     - If Q3 is E, then the first E is Q5. But Q3 would be E. So Q3 is not E.
     - If Q2 is D, then Q3 is 2 letters from D. But Q3 is not B. So Q2 is not D.
     - If Q3 is D, then the first D is Q2. But Q2 is not D. So Q3 is not D. That leaves A for Q3.

3.   Q2 is E
     - Q3 is A, which says that the first A is Q3. So Q1 and Q2 are not A.
     - If Q2 is B or C, then Q3 is 3 letters from B or 1 letter from C. But Q3 is A. So Q2 is not
       B or C. That leaves E for Q2.

4.   Q1 is C
     - If Q1 is B, then exactly 3 answers are B. But only Q1 and Q4 could be B. So Q1 is not B.
     - If Q1 is D, then exactly 5 answers are D. But Q2 is not D. So Q1 is not D.
     - If Q1 is E, then exactly 4 answers are E. But only Q1, Q2 and Q4 could be E. So Q1 is not
       E. That leaves C for Q1.

5.   Q4 is B
     - Q1 is C, which says that exactly 2 answers are C. We know that Q1 and Q5 are C. So Q4 is
       not C.
     - If Q4 is A, then none of Q2–Q5 is a vowel. But Q4 would be A. So Q4 is not A.
     - If Q4 is D, then exactly 3 of Q2–Q5 are vowels. But then among Q2–Q5, only Q2 and Q3 could
       be vowels. So Q4 is not D.
     - If Q4 is E, then exactly 4 of Q2–Q5 are vowels. But Q5 is not a vowel. So Q4 is not E.
       That leaves B for Q4.
