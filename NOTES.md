# Notes

## Open questions about the spec
None.

## Rules that must always hold
README.md's known limits say where the program falls short of these.

1. A name, a number or a one-letter word is never cut, and nor is the opening sentence. A name stays
   whole however its lines are broken or its apostrophes are written.
2. Apart from those, every second word loses its second half.
3. I'm never marked wrong for the text's own word, or for one of my teacher's alternatives.
4. I never see a passage twice, even after a crash, on a later day or at a second terminal. I'm
   never given one that counts as the same as one in any of my readable records.
5. Passing never gets me an easier passage, and failing never gets me a harder one.
6. If my results conflict, I get a range that covers both sides, and I'm shown why.
7. Answers that I've handed in aren't lost, and each counts once, as a common word or a rarer one.
8. A record that an earlier version could open still opens, with all of its answers, even if it has
   two passages that now count as one.
9. A terminal that offered to go on with my test never starts another.
10. Accepting an answer adds it to its own gap and does nothing else. The passage still loads, with
    the same text and gaps, even after a crash, and no right answer becomes wrong. It's the only
    time that the program changes one of the teacher's files.
11. The changes of level that the teacher is shown before she accepts are exactly those that her
    reports then have.
12. Dismissing an answer never changes a mark.
13. Every letter that I type goes into exactly one gap, in the order that I typed it, and never
    changes an answer that I'd already put in a later gap. Only with `Move on: yes` can a letter or
    Backspace take me to another gap.
14. With `Move on`, right answers that fill their blanks score the same typed straight on as with Tab.
15. Removing a passage, or changing a word's case or apostrophe, never takes away a mark that the
    teacher's screen last showed.

## Other rules
### Words and gaps
- "don't" and "well-known" are each one word. Inside a word, each of ' ’ ‘ ´ ` ＇ ʻ and ʼ is an
  apostrophe. Between two letters, · is part of the word.
- U+200B and U+2060 are dropped from inside a word, except in a script that has no capitals, where
  they separate words. Spaces around a line break don't stop it from joining a hyphenated word.
- Punctuation in `Never cut` or common-words.txt only separates words, so "St. Gallen" is two.
- Ordinals, fractions and plurals such as "fifths" and "sixes" are numbers. "half", "quarter",
  "once", "twice", "ones", "seconds", "tenfold", "nil" and "xiv" aren't.
- The opening sentence goes on past an initial, a known abbreviation, a stop between two words in
  one pair of brackets, and a stop that's followed by a word in lower case. Any other stop ends it.
  "No." and "Mar." are abbreviations only before a number.
- When a cut moves past a protected word, the count starts again from the word that's cut.
- Without common-words.txt, a word is common if it's in two passages or more, and in at least a
  fifth of them. Exact copies count once, and a corrected copy counts as another passage.

### Typing an answer
- A gap shows a blank for each missing letter, and takes more or fewer. Typing the whole word is
  right too. An alternative can't have a space in it.
- Case, ligatures, full-width letters and the shape of an apostrophe or a hyphen don't count in an
  answer. A capital I is right for both i and Turkish ı.
- With `Move on`, whatever fills a blank counts as a letter, even a comma, and an overfull gap is
  full. What a gap held when the student came to it, or last pasted into it, never moves on.
- Letters after a right answer wait in its gap while they could begin a longer one, accents aside,
  or while the next gaps could be right either way. They stop waiting in three ways:
  - If the rest can't be right answers that fill their blanks, the gap keeps an answer after which
    it could be right with shorter ones. Failing that, it keeps the right answer that lets the most
    letters be right, or else the letters that it has room for.
  - If the student leaves the gap, they move on first, but only if that makes a wrong gap right. The
    key then acts from the gap that they went to.
  - Handing in does the same, and also splits a right answer if that makes more gaps right, as with
    "ogs" for `{dog|dogs}` and "us".

### Tests and results
- A test starts at the middle level, and ends when the level that's due has had two passages handed
  in, or has no unseen one. A pass or a fail moves one level. A level that can't be tried is stepped
  over, unless the student was already turned back there. At the top or the bottom, the same level
  comes again.
- A passage is used up once it's opened. If it isn't handed in, it isn't scored, and what was typed
  in it is lost.
- A student who stops carries on with the same test next time. One who finished starts a new test.
- If a student has passages open at two terminals, the one that's handed in last decides which comes
  next. One that's handed in after its test has ended is scored in that test.
- If a terminal offers to go on with a test that has since ended at another, Enter shows its result.
  If the record has been removed, Enter says so.
- A student's level is the hardest that they can already read, and not the class to join next. A
  level with no result, between a pass and a fail or beyond the last of them, widens the range.
- Reports use today's common words and pass mark, and their dates are in UTC. A student's report has
  scores only, since wrong answers are for the teacher.
- In a narrow window, the passage's and the gap's numbers come before the title and the name.

### Records and files
- The shape of an apostrophe and the dot on an i don't count in a name.
- A spelling that has a record goes on in it, even if its file was renamed within results/. If it
  has several, that's the file that the program named, or else the first by file name. Any other
  spelling goes on where the spelling in the student's oldest record does.
- A student whose file is damaged can't take the test until it's mended or removed. If it's removed,
  they start afresh. A spelling that goes on in another of their records isn't stopped. A damaged
  file from when accents counted, for a name with an accent or a hyphen, stops only that spelling.
- One faulty passage stops the course from loading, and every faulty one is named. A student's
  terminal reads the course again whenever a passage is opened or handed in, and the teacher's at `r`
  and at `a`. If it's faulty then, they keep the last one that loaded.
- The teacher is told which passages count as one, and they aren't enough to confirm a level.

### Marking after an edit
- An alternative counts for its own gap, in any file that counts as that passage. In an edited text,
  the gap's word is found by the words around it, and if it was removed, the same word elsewhere
  stands in for it. Its case, the dot on an i and the shape of an apostrophe or a hyphen don't
  matter, here or for Answers and dismissals.
- A remembered alternative counts while its word has gone, even if another stands in for it. A word
  has also gone if more than a tenth of its text has changed, with most of the eight words on each
  side of it. The alternative is withdrawn if the word comes back without it, or if it's taken out of
  a copy or a rewritten text that the teacher's screen has loaded with it. A copy that never had it
  withdraws it only for those who open that copy after her screen saw the original go.
- A record from when a line break, a zero-width space, ‘, ´ or · split a word is marked by the words
  as they were split then. Its wrong answers for a piece of what's now one word aren't in Answers.

### Answers and dismissals
- A row of Answers shows the first of its spellings by code point. A capital I is read as ı if its
  word has an ı or an İ, or in the list, if someone gave that gap the spelling with ı.
- A wrong answer is listed while its word is in the text, even if that word is no longer cut.
- A test that's in two records is listed as two changes. `a` waits for another `a` only if the
  changes differ, and not if just the students do.
- A word with marks around a part of it is written out whole when an answer is accepted, so
  `well-{known|read}` becomes `{well-known|well-read|well-made}`.
- An answer with `|`, `{` or `}` can't be accepted. Nor can one for a word that touches another, as
  in `[un]happy`.
- A dismissal follows its word from version to version, through those in the course or in a record.
  If a text shares only its file name, half of the eight words on each side have to be there too. If
  the word is removed, its answers stay dismissed at the word that stands in for it, until someone
  gives that answer for that word itself.
- The dismissed list has only answers that would otherwise be in the main list. Enter opens one
  there too, and on that page `a` accepts it and `d` restores it.
- While the dismissals can't be read, every wrong answer is listed.
