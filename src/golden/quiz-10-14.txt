The Quiz About Itself
10 questions, seed 14

Every question is about the answers to this quiz, and there is just one way to get them all right.
You never have to guess. The vowels are A and E, and A is 2 letters from C.

Q1   How many letters is this answer from the answer to question 4?
     (A) 1      (B) 0      (C) 4      (D) 3      (E) 2

Q2   What is the answer to question 4?
     (A) B      (B) E      (C) C      (D) A      (E) D

Q3   Which is the nearest later question answered with a vowel?
     (A) Q4     (B) none   (C) Q7     (D) Q5     (E) Q10

Q4   How many of questions 2 to 5 are answered A?
     (A) 2      (B) 0      (C) 4      (D) 1      (E) 3

Q5   Which is the last question with the same answer as this one? (This one counts.)
     (A) Q8     (B) Q2     (C) Q4     (D) Q7     (E) none

Q6   Which is the first question answered A?
     (A) Q4     (B) Q7     (C) Q3     (D) none   (E) Q6

Q7   Which of these questions is answered A?
     (A) Q5     (B) Q2     (C) Q9     (D) Q4     (E) Q1

Q8   Which of these questions has the same answer as this one?
     (A) Q6     (B) Q9     (C) Q5     (D) Q7     (E) Q4

Q9   What is the answer to question 7?
     (A) A      (B) D      (C) E      (D) C      (E) B

Q10  Which of these questions is answered C?
     (A) Q5     (B) Q7     (C) Q4     (D) Q3     (E) Q6

The key, in solving order

1.   Q2 is D
     - Whatever Q1 is, Q4 is 1 letter from A, 0 letters from B, 4 letters from C, 3 letters from
       D or 2 letters from E. In each case, Q4 is A, B or C.
     - Whatever Q6 is, the first A is Q3, Q4, Q6 or Q7, or there is none. In each case, Q1 and Q2
       are not A.
     - If Q2 is E, then Q4 is D. But Q4 is not D. So Q2 is not E.
     - If Q2 is B, then Q4 is E. But Q4 is not E. So Q2 is not B.
     - If Q2 is C, then Q4 is C. If Q4 is C, then exactly 4 of Q2–Q5 are A. But Q2 would be C,
       and Q4 would be C. So Q2 is not C. That leaves D for Q2.

2.   Q4 is A
     - Q2 is D, which says that Q4 is A.

3.   Q1 is D
     - If Q1 is B or E, then Q4 is 0 letters from B or 2 letters from E. But Q4 is A. So Q1 is
       not B or E.
     - If Q1 is C, then Q4 is 4 letters from C. But there is no such letter. So Q1 is not C. That
       leaves D for Q1.

4.   Q3 is A
     - If Q3 is B, C or E, then the first vowel after Q3 is Q7 or Q10, or there is none. But Q4
       is a vowel. So Q3 is not B, C or E.
     - If Q3 is D, then the first vowel after Q3 is Q5. But Q4 is A. So Q3 is not D. That leaves
       A for Q3.

5.   Q5 is D
     - Q4 is A, which says that exactly 2 of Q2–Q5 are A. We know that Q3 and Q4 are A. So Q5 is
       not A.
     - If Q5 is B, then the last B is Q2. But Q5 would be B. So Q5 is not B.
     - If Q5 is C, then the last C is Q4. But Q5 would be C. So Q5 is not C.
     - If Q5 is E, then there is no E. But Q5 would be E. So Q5 is not E. That leaves D for Q5.

6.   Q7 is D
     - Q5 is D, which says that the last D is Q7. So Q7 is D, and Q8, Q9 and Q10 are not D.

7.   Q8 is B
     - If Q8 is C or E, then Q5 is C or Q4 is E. But Q5 is D, and Q4 is A. So Q8 is not C or E.
     - If Q8 is A, then Q6 is A. If Q6 is A, then the first A is Q4. But Q3 is A. So Q8 is not A.
       That leaves B for Q8.

8.   Q9 is B
     - Q8 is B, which says that Q9 is B.

9.   Q10 is E
     - If Q10 is A, B or C, then Q5, Q7 or Q4 is C. But Q5 and Q7 are D, and Q4 is A. So Q10 is
       not A, B or C. That leaves E for Q10.

10.  Q6 is C
     - Q10 is E, which says that Q6 is C.
