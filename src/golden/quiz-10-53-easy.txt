The Quiz About Itself
10 questions, seed 53, level easy

Every question is about the answers to this quiz, and there is just one way to get them all right.
You never have to guess. The vowels are A and E, and A is 2 letters from C.

Q1   Which is the first question answered A?
     (A) Q1     (B) Q7     (C) Q8     (D) Q5     (E) Q2

Q2   How many questions have the same answer as this one? (This one counts.)
     (A) 5      (B) 4      (C) 2      (D) 3      (E) 1

Q3   How many questions are answered B?
     (A) 0      (B) 3      (C) 1      (D) 4      (E) 2

Q4   How many letters is this answer from the answer to question 5?
     (A) 4      (B) 1      (C) 0      (D) 2      (E) 3

Q5   Which is the first question with the same answer as this one? (This one counts.)
     (A) Q7     (B) Q5     (C) Q10    (D) Q3     (E) none

Q6   Which is the nearest later question answered E?
     (A) Q7     (B) Q8     (C) Q9     (D) none   (E) Q10

Q7   Which is the nearest earlier question answered with a vowel?
     (A) Q2     (B) none   (C) Q4     (D) Q3     (E) Q6

Q8   Which of these questions is answered B?
     (A) Q2     (B) Q5     (C) Q6     (D) Q1     (E) Q4

Q9   How many of questions 2 to 5 are answered A?
     (A) 3      (B) 4      (C) 2      (D) 0      (E) 1

Q10  Which is the first question answered E?
     (A) Q9     (B) Q2     (C) Q4     (D) Q5     (E) Q3

The key, in solving order

1.   Q5 is B
     - Whatever Q4 is, Q5 is 4 letters from A, 1 letter from B, 0 letters from C, 2 letters from
       D or 3 letters from E. In each case, Q5 is not D.
     - If Q5 is A, then the first A is Q7. But Q5 would be A. So Q5 is not A.
     - If Q5 is C, then the first C is Q10. But Q5 would be C. So Q5 is not C.
     - If Q5 is E, then there is no E. But Q5 would be E. So Q5 is not E. That leaves B for Q5.

2.   Q1 is A
     - Q5 is B, which says that the first B is Q5. So Q1–Q4 are not B.
     - If Q1 is D, then the first A is Q5. But Q5 is B. So Q1 is not D.
     - Whatever Q10 is, the first E is Q2, Q3, Q4, Q5 or Q9. In each case, Q1 is not E.
     - If Q8 is A, then Q2 is B. But Q2 is not B. So Q8 is not A.
     - If Q1 is C, then the first A is Q8. But Q8 is not A. So Q1 is not C. That leaves A for Q1.

3.   Q8 is B
     - If Q8 is D or E, then Q1 or Q4 is B. But Q1 is A, and Q4 is not B. So Q8 is not D or E.
     - If Q6 is B, then the first E after Q6 is Q8. But Q8 is not E. So Q6 is not B.
     - If Q8 is C, then Q6 is B. But Q6 is not B. So Q8 is not C. That leaves B for Q8.

4.   Q3 is E
     - If Q3 is A, then no answer is B. But Q5 is B. So Q3 is not A.
     - If Q3 is C, then exactly 1 answer is B. But Q5 and Q8 are B. So Q3 is not C.
     - If Q7 is B, then there is no vowel before Q7. But Q1 is a vowel. So Q7 is not B.
     - If Q9 is B, then exactly 4 of Q2–Q5 are A. But Q5 is not A. So Q9 is not B.
     - If Q3 is D, then exactly 4 answers are B. But then only Q5, Q8 and Q10 could be B. So Q3
       is not D. That leaves E for Q3.

5.   Q10 is E
     - Q3 is E, which says that exactly 2 answers are B. We know that Q5 and Q8 are B. So Q10 is
       not B.
     - If Q10 is A, C or D, then the first E is Q4, Q5 or Q9. But Q3 is E. So Q10 is not A, C or
       D. That leaves E for Q10.

6.   Q9 is D
     - If Q4 is A, then Q5 is 4 letters from A. But Q5 is B. So Q4 is not A.
     - If Q7 is A, then the last vowel before Q7 is Q2. But Q3 is a vowel. So Q7 is not A.
     - If Q9 is A, then exactly 3 of Q2–Q5 are A. But among Q2–Q5, only Q2 could be A. So Q9 is
       not A.
     - If Q2 is A, then exactly 5 answers are A. But only Q1, Q2 and Q6 could be A. So Q2 is not
       A.
     - If Q9 is C, then exactly 2 of Q2–Q5 are A. But none of Q2–Q5 could be A. So Q9 is not C.
     - If Q9 is E, then exactly 1 of Q2–Q5 is A. But none of Q2–Q5 could be A. So Q9 is not E.
       That leaves D for Q9.

7.   Q7 is E
     - If Q6 is C, then the first E after Q6 is Q9. But Q9 is D. So Q6 is not C.
     - If Q6 is D, then there is no E after Q6. But Q10 is E. So Q6 is not D.
     - If Q7 is C or D, then the last vowel before Q7 is Q3 or Q4. But Q6 is a vowel. So Q7 is
       not C or D. That leaves E for Q7.

8.   Q6 is A
     - If Q6 is E, then the first E after Q6 is Q10. But Q7 is E. So Q6 is not E. That leaves A
       for Q6.

9.   Q2 is D
     - Q10 is E, which says that the first E is Q3. So Q2 is not E.
     - If Q4 is C, then Q5 is 0 letters from C. But Q5 is B. So Q4 is not C.
     - If Q2 is C, then exactly 2 answers are C. But only Q2 could be C. So Q2 is not C. That
       leaves D for Q2.

10.  Q4 is D
     - Q2 is D, which says that exactly 3 answers are D. We know that only Q2, Q4 and Q9 could be
       D. So Q4 is D.
