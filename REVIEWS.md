# Reviews

## 2027-01-08, independent review

### What was tried
- 260,000 quizzes with keys, of every size. None panicked, and the slowest took 0.3 s. Their keys
  have 302 shapes of sentence, and I read each shape.
- 26,000 of them through test/read_as_english.py. For 1,800, I also checked that each conclusion
  follows from the paragraph's own words, without the sheet.
- 325 SVG pages, of every size and with the longest seed, measured in Chromium. Nothing collides.
- Odd options and folders, links, six runs into one folder at once, a kill during a save, a file
  size limit, and full or closed output. No page was torn, and no other file was replaced. A kill
  can leave a hidden temporary file.
- What each claim permits. I found no way for a wrong quiz or deduction to pass the check, but the
  claims stop short of the key's words, which is where bug 1 is.

### Bugs, all since fixed
1. **The key states things that are false.** `-n 5 -s 6 --key` establishes that Q5 is B, and then
   says "We know that only Q2 could be B". It means only Q2 of Q1–Q4, and should say so, as rules 3
   and 6 of NOTES.md require. Of seeds 0 to 999, such a sentence contradicts the answers in 36% of
   keys at 10 questions, and in 90% at 30.
2. **`--out` stops saving if it can't print.** `-n 30 -s 1 --out club | head -1`, a natural way to
   get the sheet's name, saved one of the key's three pages, 20 times out of 20. With output on a
   full disk it saved none. NOTES.md says that `--out` always saves the key.
3. **An error puts the program's name in quotes.** `--out /dev/null` prints `"selfquiz": "/dev/null":
   it isn't a folder`. It should begin `selfquiz:`, as the messages about options do.

### For the owner
- **Pages need Helvetica, Arial or Liberation Sans.** Lines are wrapped for those fonts. With DejaVu
  in their place, text collides or leaves the margins on 275 of the 325 pages, as when a key's line
  runs into its grid. The alternative is to embed a font, or to wrap for a wider one and use more paper.
- **Should the opening settle a whole answer?** (NOTES.md, second question.) In 1% to 4% of quizzes
  the first paragraph does, and most take three to five. Requiring it would change nearly every seed.
- **Should a seed's quiz be fixed forever?** (Rule 7.) It rules out a better solver or a new kind of
  question, unless they come under a new option.
- NOTES.md's first question needs no decision for correctness: each quiz has one solution under
  either reading.
