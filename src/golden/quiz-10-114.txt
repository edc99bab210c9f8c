The Quiz About Itself
10 questions, seed 114

Every question is about the answers to this quiz, and there is just one way to get them all right.
You never have to guess. The vowels are A and E, and A is 2 letters from C.

Q1   Which is the nearest later question answered with a vowel?
     (A) Q2     (B) Q8     (C) Q7     (D) Q3     (E) none

Q2   Which of these questions is answered E?
     (A) Q10    (B) Q9     (C) Q7     (D) Q5     (E) Q1

Q3   How many letters is this answer from the answer to question 4?
     (A) 0      (B) 2      (C) 3      (D) 1      (E) 4

Q4   How many of questions 4 to 8 are answered A?
     (A) 1      (B) 3      (C) 2      (D) 4      (E) 5

Q5   Which of these questions has the same answer as this one?
     (A) Q1     (B) Q9     (C) Q3     (D) Q7     (E) Q2

Q6   Which is the first question answered with a vowel?
     (A) Q1     (B) Q6     (C) Q7     (D) Q8     (E) none

Q7   What is the answer to question 4?
     (A) C      (B) A      (C) B      (D) D      (E) E

Q8   How many letters is this answer from the answer to question 6?
     (A) 3      (B) 2      (C) 0      (D) 1      (E) 4

Q9   Which is the last question answered E?
     (A) Q4     (B) Q10    (C) Q3     (D) Q9     (E) Q7

Q10  How many questions are answered with a vowel?
     (A) 3      (B) 5      (C) 2      (D) 4      (E) 6

The key, in solving order

1.   Q2 is A
     - If Q2 is B, then Q9 is E. If Q9 is E, then the last E is Q7. But Q9 would be E. So Q2 is
       not B.
     - If Q2 is D, then Q5 is E. If Q5 is E, then Q2 is E. But Q2 would be D. So Q2 is not D.
     - If Q2 is E, then Q1 is E. If Q1 is E, then there is no vowel after Q1. But Q2 would be E.
       So Q2 is not E.
     - If Q7 is E, then Q4 is E. If Q4 is E, then exactly 5 of Q4–Q8 are A. But Q7 would be E,
       and Q4 would be E. So Q7 is not E.
     - If Q2 is C, then Q7 is E. But Q7 is not E. So Q2 is not C. That leaves A for Q2.

2.   Q10 is E
     - Q2 is A, which says that Q10 is E.

3.   Q1 is A
     - If Q1 is B, C or E, then the first vowel after Q1 is Q7 or Q8, or there is none. But Q2 is
       a vowel. So Q1 is not B, C or E.
     - If Q1 is D, then the first vowel after Q1 is Q3. But Q2 is A. So Q1 is not D. That leaves
       A for Q1.

4.   Q6 is A
     - If Q6 is B, C or D, then the first vowel is Q6, Q7 or Q8. But Q1 is a vowel. So Q6 is not
       B, C or D.
     - If Q6 is E, then there is no vowel. But Q6 would be E. So Q6 is not E. That leaves A for
       Q6.

5.   Q8 is E
     - If Q8 is A, B, C or D, then Q6 is 3 letters from A, 2 letters from B, 0 letters from C or
       1 letter from D. But Q6 is A. So Q8 is not A, B, C or D. That leaves E for Q8.

6.   Q7 is A
     - If Q7 is B, then Q4 is A. If Q4 is A, then exactly 1 of Q4–Q8 is A. But Q6 is A, and Q4
       would be A. So Q7 is not B.
     - If Q7 is C, then Q4 is B. If Q4 is B, then exactly 3 of Q4–Q8 are A. But then among Q4–Q8,
       only Q5 and Q6 could be A. So Q7 is not C.
     - If Q7 is D, then Q4 is D. If Q4 is D, then exactly 4 of Q4–Q8 are A. But then among Q4–Q8,
       only Q5 and Q6 could be A. So Q7 is not D. That leaves A for Q7.

7.   Q4 is C
     - Q7 is A, which says that Q4 is C.

8.   Q3 is D
     - Q10 is E, which says that exactly 6 answers are vowels. We know that Q1, Q2, Q6, Q7, Q8
       and Q10 are vowels. So Q3, Q5 and Q9 are not vowels.
     - If Q3 is B, then Q4 is 2 letters from B. But Q4 is C. So Q3 is not B.
     - If Q3 is C, then Q4 is 3 letters from C. But there is no such letter. So Q3 is not C. That
       leaves D for Q3.

9.   Q5 is B
     - If Q5 is C or D, then Q3 is C or Q7 is D. But Q3 is D, and Q7 is A. So Q5 is not C or D.
       That leaves B for Q5.

10.  Q9 is B
     - Q5 is B, which says that Q9 is B.
