The Quiz About Itself
5 questions, seed 283

Every question is about the answers to this quiz, and there is just one way to get them all right.
You never have to guess. The vowels are A and E, and A is 2 letters from C.

Q1   How many questions are answered with a vowel?
     (A) 3      (B) 1      (C) 4      (D) 2      (E) 0

Q2   How many questions are answered E?
     (A) 2      (B) 3      (C) 0      (D) 1      (E) 4

Q3   How many questions have the same answer as this one? (This one counts.)
     (A) 4      (B) 1      (C) 3      (D) 2      (E) 5

Q4   Which is the first question answered E?
     (A) none   (B) Q1     (C) Q2     (D) Q4     (E) Q5

Q5   How many of questions 2 to 5 are answered with a vowel?
     (A) 4      (B) 3      (C) 0      (D) 1      (E) 2

The key, in solving order

1.   Q4 is A
     - If Q1 is E, then no answer is a vowel. But Q1 would be E. So Q1 is not E.
     - If Q4 is D, then the first E is Q4. But Q4 would be D. So Q4 is not D.
     - If Q4 is E, then the first E is Q5. But Q4 would be E. So Q4 is not E.
     - If Q4 is B, then the first E is Q1. But Q1 is not E. So Q4 is not B.
     - If Q4 is C, then the first E is Q2. If Q2 is E, then exactly 4 answers are E. But then
       only Q2, Q3 and Q5 could be E. So Q4 is not C. That leaves A for Q4.

2.   Q2 is C
     - Q4 is A, which says that there is no E. So Q2, Q3 and Q5 are not E.
     - If Q2 is B, then exactly 3 answers are E. But then no answer could be E. So Q2 is not B.
     - If Q2 is A or D, then exactly 1 or 2 answers are E. But then no answer could be E. So Q2
       is not A or D. That leaves C for Q2.

3.   Q5 is D
     - If Q5 is A, then exactly 4 of Q2–Q5 are vowels. But Q2 is not a vowel. So Q5 is not A.
     - If Q5 is B, then exactly 3 of Q2–Q5 are vowels. But then among Q2–Q5, only Q3 and Q4 could
       be vowels. So Q5 is not B.
     - If Q5 is C, then none of Q2–Q5 is a vowel. But Q4 is a vowel. So Q5 is not C. That leaves
       D for Q5.

4.   Q1 is B
     - Q5 is D, which says that exactly 1 of Q2–Q5 is a vowel. We know that Q4 is a vowel. So Q3
       is not a vowel.
     - If Q1 is C, then exactly 4 answers are vowels. But then only Q4 could be a vowel. So Q1 is
       not C.
     - If Q1 is A, then exactly 3 answers are vowels. But only Q1 and Q4 could be vowels. So Q1
       is not A.
     - If Q1 is D, then exactly 2 answers are vowels. But then only Q4 could be a vowel. So Q1 is
       not D. That leaves B for Q1.

5.   Q3 is D
     - If Q3 is B, then exactly 1 answer is B. But Q1 is B, and Q3 would be B. So Q3 is not B.
     - If Q3 is C, then exactly 3 answers are C. But only Q2 and Q3 could be C. So Q3 is not C.
       That leaves D for Q3.
