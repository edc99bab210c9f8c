The Quiz About Itself
10 questions, seed 11

Every question is about the answers to this quiz, and there is just one way to get them all right.
You never have to guess. The vowels are A and E, and A is 2 letters from C.

Q1   Which is the nearest later question with the same answer as this one?
     (A) Q10    (B) Q3     (C) Q7     (D) Q5     (E) Q6

Q2   How many of questions 1 to 4 are answered C?
     (A) 2      (B) 1      (C) 4      (D) 0      (E) 3

Q3   Which is the last question with the same answer as this one? (This one counts.)
     (A) Q5     (B) Q2     (C) Q4     (D) Q6     (E) Q9

Q4   How many questions are answered C?
     (A) 4      (B) 0      (C) 2      (D) 3      (E) 1

Q5   Which is the first question answered A?
     (A) Q6     (B) Q4     (C) Q1     (D) Q2     (E) Q3

Q6   How many letters is this answer from the answer to question 7?
     (A) 0      (B) 2      (C) 3      (D) 4      (E) 1

Q7   How many questions have the same answer as this one? (This one counts.)
     (A) 8      (B) 6      (C) 7      (D) 4      (E) 5

Q8   Which is the first question answered E?
     (A) Q4     (B) Q6     (C) Q3     (D) none   (E) Q9

Q9   How many questions are answered with a vowel?
     (A) 3      (B) 6      (C) 4      (D) 2      (E) 5

Q10  Which is the last question answered with a vowel?
     (A) Q5     (B) Q6     (C) none   (D) Q4     (E) Q7

The key, in solving order

1.   Q1 is D
     - Whatever Q6 is, Q7 is 0 letters from A, 2 letters from B, 3 letters from C, 4 letters from
       D or 1 letter from E. In each case, Q7 is A or D.
     - Whatever Q8 is, the first E is Q3, Q4, Q6 or Q9, or there is none. In each case, Q1 and Q2
       are not E.
     - If Q1 is C, then the first C after Q1 is Q7. But Q7 is not C. So Q1 is not C.
     - If Q1 is A, then the first A after Q1 is Q10. If Q10 is A, then the last vowel is Q5. But
       Q10 would be A. So Q1 is not A.
     - If Q1 is B, then the first B after Q1 is Q3. If Q3 is B, then the last B is Q2. But Q3
       would be B. So Q1 is not B. That leaves D for Q1.

2.   Q5 is D
     - Q1 is D, which says that the first D after Q1 is Q5. So Q2, Q3 and Q4 are not D, and Q5 is
       D.

3.   Q2 is A
     - Q5 is D, which says that the first A is Q2. So Q2 is A.

4.   Q3 and Q4 are C
     - Q2 is A, which says that exactly 2 of Q1–Q4 are C. We know that among Q1–Q4, only Q3 and
       Q4 could be C. So Q3 and Q4 are C.

5.   Q7 is D
     - If Q7 is A, then exactly 8 answers are A. But only Q2 and Q6–Q10 could be A. So Q7 is not
       A. That leaves D for Q7.

6.   Q9 is D
     - Q3 is C, which says that the last C is Q4. So Q6, Q8, Q9 and Q10 are not C.
     - If Q9 is B, then exactly 6 answers are vowels. But then only Q2, Q6, Q8 and Q10 could be
       vowels. So Q9 is not B.
     - Whatever Q10 is, the last vowel is Q4, Q5, Q6 or Q7, or there is none. In each case, Q8
       and Q9 are not vowels. That leaves D for Q9.

7.   Q8 is B
     - Q7 is D, which says that exactly 4 answers are D. We know that Q1, Q5, Q7 and Q9 are D. So
       Q6, Q8 and Q10 are not D. That leaves B for Q8.

8.   Q6 is E
     - Q8 is B, which says that the first E is Q6. So Q6 is E.

9.   Q10 is B
     - Q9 is D, which says that exactly 2 answers are vowels. We know that Q2 and Q6 are vowels.
       So Q10 is not a vowel. That leaves B for Q10.
