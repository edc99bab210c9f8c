# Reviews

## 2027-01-08, independent review

### What was tried
- 260,000 quizzes with keys, of every size. None panicked, and the slowest took 0.3 s. Their keys
  have 302 shapes of sentence, and I read each shape.
- 26,000 of them through test/read_as_english.py. For 1,800, I also checked that each conclusion
  follows from the paragraph's own words, without the sheet.
- 325 SVG pages, of every size and with the longest seed, measured in Chromium. Nothing collides.
- Odd options and folders, links, six runs into one folder at once, a kill during a save, a file
  size limit, and full or closed output. No page was torn, and no other file was replaced. A kill
  can leave a hidden temporary file.
- What each claim permits. I found no way for a wrong quiz or deduction to pass the check, but the
  claims stop short of the key's words, which is where bug 1 is.

### Bugs, all since fixed
1. **The key states things that are false.** `-n 5 -s 6 --key` establishes that Q5 is B, and then
   says "We know that only Q2 could be B". It means only Q2 of Q1–Q4, and should say so, as rules 3
   and 6 of NOTES.md require. Of seeds 0 to 999, such a sentence contradicts the answers in 36% of
   keys at 10 questions, and in 90% at 30.
2. **`--out` stops saving if it can't print.** `-n 30 -s 1 --out club | head -1`, a natural way to
   get the sheet's name, saved one of the key's three pages, 20 times out of 20. With output on a
   full disk it saved none. NOTES.md says that `--out` always saves the key.
3. **An error puts the program's name in quotes.** `--out /dev/null` prints `"selfquiz": "/dev/null":
   it isn't a folder`. It should begin `selfquiz:`, as the messages about options do.

### For the owner
- **Pages need Helvetica, Arial or Liberation Sans.** Lines are wrapped for those fonts. With DejaVu
  in their place, text collides or leaves the margins on 275 of the 325 pages, as when a key's line
  runs into its grid. The alternative is to embed a font, or to wrap for a wider one and use more paper.
- **Should the opening settle a whole answer?** (NOTES.md, second question.) In 1% to 4% of quizzes
  the first paragraph does, and most take three to five. Requiring it would change nearly every seed.
- **Should a seed's quiz be fixed forever?** (Rule 7.) It rules out a better solver or a new kind of
  question, unless they come under a new option.
- NOTES.md's first question needs no decision for correctness: each quiz has one solution under
  either reading.

## 2027-01-08, review after the levels and the key's new order

### What was tried
- 40,800 quizzes with keys, of every size, at each level and without one. None panicked. Each is the
  quiz that it was before the key was reordered, with the same headings, paragraphs and closing
  sentences. Each rating agrees with a separate model that reads only the sheet's English.
- 2,808 saved quizzes, including the longest seed. The key's pages hold the printed key's words in
  order, and the hint names its first question. The slowest quiz took 0.3 s to make. I looked at a
  sheet and a key page of the largest in Chromium.
- Odd options and folders, links, a folder in a page's place, six runs into one folder at once, full
  or closed output, and saving over an older version's pages.
- What each claim permits. In a copy, all 75 claims were still proved when the command ignored `-n`
  and `--level`, and a quiz counted as finished with Q1 unanswered. The program does neither, but
  README.md didn't name those gaps.

### Bugs
None found.

### For the owner
- **Look-aheads still come early in many keys.** (NOTES.md's open question.) Of 1,000 seeds at ten
  questions, some section has one before a plain deduction in 42% of keys without a level, 38% at
  medium and 70% at hard. Without a level, 6% open with one, as `-s 0 --key` does. Only
  `--level easy` spares newcomers for certain.
- **Should saving again remove a leftover page?** `-n 20 -s 231 --out club` had three key pages before
  the reordering, and now has two. Saved over the old copy, it leaves "page 3 of 3" beside "page 2 of
  2", with no warning. Whoever prints the folder gets the last section twice. Nothing on it is false.
- **A few hard quizzes stall a solver only once.** The rating counts fewer look-aheads than README.md's
  "every look-ahead that's open to you" suggests. It counts those that a key can make, as was asked.
  Counting more would change the quizzes of some seeds, against rule 7.
  - "Q4 is a vowel" names no answer, even once E is crossed out, as NOTES.md says. If it did, and so
    did any choice with just one of its letters left, 4 of 1,000 hard quizzes of ten questions would
    be medium, such as `-s 513 -l hard`.
  - A count names no answer, even "exactly 4 of Q2–Q5 are A", which NOTES.md doesn't say. If it did,
    10 of 10,200 hard quizzes would be medium, such as `-s 1270 -l hard`, by Q7's choice E.

## 2027-01-08, review of how the keys read, and of the pages at each level

### What was tried
- 68,000 keys from new seeds, of every size and level, followed sentence by sentence with the reader
  in test/read_as_english.py. The last review compared the reordered keys, and didn't follow them.
  None uses a fact early, has a paragraph that adds nothing, or has over 6 deductions in a section.
  Each heading gives just the new answers, and easy and medium keys keep their rules on look-aheads.
- Whether a paragraph agrees with all that the key has shown before it, and not just with what it
  cites. That found the first two points for the owner.
- 2,080 saved quizzes of every size and level, with short and long seeds. Every sheet has the printed
  quiz's words, and every mark in 35,617 grids agrees with the key's English. On all 6,553 pages,
  measured in Chromium, no text collides or leaves the margins. I printed three pages to PDF.
- Whether one quiz gives away another, across sizes, levels and nearby seeds. Their answers agree
  only as often as chance would have it. 2,000 runs without a seed, eight at a time, drew 1,998 seeds.
- Rule 7. 2,600 quizzes are the same as in the first release, and a `stet release` build prints the
  same 10,400 quizzes and keys as a `stet build` one.
- About 50 spellings of options and folder names, such as `-rs7`, `-s 010`, a repeated option and a
  name that isn't UTF-8. Also saving over a page that's cut short, open or a named pipe, and saving
  from a folder that has been deleted.

### Bugs
None found.

### For the owner
- **Should "only … could be" leave out what's already crossed out?** `-s 53 -l easy --key`, section 6,
  says "So Q2 is not A", and in the next paragraph, "among Q2–Q5, only Q2 could be A". `-s 114 --key`
  has the heading "Q8 is E", and in the next section, "only Q5, Q6 and Q8 could be A". The claim on
  `Evidence.facts` takes these words to mean only that no other question could be, so they're true and
  the conclusions hold. But read aloud, the key seems to contradict itself. Of seeds 0 to 999 at ten
  questions, 9% of keys without a level have such a sentence, and 11% of easy ones.
- **Should a look-ahead be put plainly when its second "If" is already crossed out?** `-s 14 --key`
  opens by showing that Q4 is A, B or C. It then says "If Q2 is B, then Q4 is E. If Q4 is E, then…",
  where "But Q4 is not E" would do. README.md allows a needless look-ahead, but newcomers lose the
  thread at these. Of the same seeds without a level, 14% of keys have one, and 6% in the first section.
- **Will anyone print on US Letter?** From Chromium, a page takes one sheet of A4, as README.md says,
  but two of Letter. The sheet's hint and the working grid's last row go onto the second.
