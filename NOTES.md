# Notes

## Open questions about the spec
None.

## Rules that must always hold
1. A name, a number or a one-letter word is never cut, and nor is the opening sentence.
2. Apart from those, every second word loses its second half.
3. I'm never marked wrong for the text's own word, or for one of my teacher's alternatives.
4. I never see a passage twice, even after a crash, on a later day or at a second terminal. I'm
   never given one that counts as the same as one in any of my readable records.
5. Passing never gets me an easier passage, and failing never gets me a harder one.
6. If my results conflict, I get a range that covers both sides, and I'm shown why.
7. Answers that I've handed in aren't lost, and each counts once, as a common word or a rarer one.
8. A record that an earlier version could open still opens, with all of its answers, even if it has
   two passages that now count as one.
9. A terminal that offered to go on with my test never starts another.
10. Accepting an answer adds it to its own gap and does nothing else. The passage still loads, with
    the same text and gaps, even after a crash, and no right answer becomes wrong. It's the only
    time that the program changes one of the teacher's files.
11. The changes of level that the teacher is shown before she accepts are exactly those that her
    reports then have.
12. Dismissing an answer never changes a mark.
13. Every letter that I type goes into exactly one gap, in the order that I typed it.
14. Moving on never changes an answer that I'd already put in a later gap.
15. Without `Move on: yes`, neither a letter nor Backspace takes me to another gap.
16. Removing a passage, or changing a word's case or apostrophe, never takes away a mark that the
    teacher's screen last showed.
17. With `Move on`, right answers that fill their blanks score the same typed straight on as with Tab.
18. A name that stays whole in plain text stays whole however its lines are broken or its
    apostrophes are written.

## Other rules
- No word with a capital is cut, even "Will" at the start of a sentence, unless `Cut capitals` is
  on. Without brackets, these can be cut: "the" in "Alexander the Great", "van" in a bare "van
  Gogh", and "anna" in "anna@school.org". So can "Annas" after `[Anna]`, if capitals are cut.
- At a word that can't be cut, the cut moves on to the next word that can be, and the count starts
  again from there.
- A word with an odd number of letters loses the larger half. "don't" and "well-known" are one word.
- Inside a word, each of ' ’ ‘ ´ ` ＇ ʻ and ʼ is an apostrophe. Between two letters, · is part of
  the word.
- U+200B and U+2060 are dropped from inside a word, except in a script that has no capitals, where
  they separate words. Spaces around a line break don't stop it from joining a hyphenated word.
- Words are found by spaces and punctuation, so Chinese, Japanese and Thai aren't supported.
- Punctuation in `Never cut` or common-words.txt only separates words, so "St. Gallen" is two.
- Ordinals, fractions and plurals such as "fifths" and "sixes" are numbers. "half", "quarter",
  "once", "twice", "ones", "seconds", "tenfold", "nil" and "xiv" aren't.
- The opening sentence goes on past an initial, a known abbreviation, a stop between two words in
  one pair of brackets, and a stop that's followed by a word in lower case. "No." and "Mar." are
  abbreviations only before a number.
- Any other stop ends the opening sentence, so without brackets it ends early in `"Stop!" Tom said.`,
  "Well... I think", "Am 3. Mai" and "1. Maria lost her bag".
- A gap shows a blank for each missing letter, and takes more or fewer. Case doesn't count, and
  accents do. Typing the whole word is right too. An alternative can't have a space in it.
- An empty gap is right if an alternative is just the letters that are shown, as with `{into|in}`.
- With `Move on`, whatever fills a blank counts as a letter, even a comma, and an overfull gap is full.
- Letters after a right answer wait in its gap while they could begin a longer one, accents aside,
  or while it matters where the answer ends and the next gaps could be right either way. If the rest
  can't be right answers that fill their blanks, the gap keeps an answer after which it could be
  right with shorter ones. Failing that, it keeps the right answer that lets the most letters be
  right, or else the letters that it has room for.
- If a student leaves a gap or hands in while letters are waiting, they move on first, but only if
  that leaves the gap right. The key then acts from the gap that they went to.
- Leaving a gap never splits a right answer. Handing in does, if that makes it right answers for
  more gaps, as "ogs" is for `{dog|dogs}` and "us".
- What a gap held when the student came to it, or last pasted into it, never moves on.
- Ligatures, full-width letters and the shape of an apostrophe or a hyphen don't count. A capital I
  is right for both i and Turkish ı.
- A test starts at the middle level, and ends when the level that's due has had two passages handed
  in, or has no unseen one. A level that can't be tried is stepped over, unless the student was
  already turned back there. At the top or the bottom, the same level comes again.
- If a student has passages open at two terminals, the one that's handed in last decides which comes
  next. One that's handed in after its test has ended counts in that test, and not in the next.
- A student's level is the hardest that they can already read, and not the class to join next.
- A level with no result, between a pass and a fail or beyond the last of them, widens the range.
- A passage is used up once it's opened. If it isn't handed in, it isn't scored, what was typed in
  it is lost, and the report lists it.
- A student who stops carries on with the same test next time. One who finished starts a new test.
- If a terminal offers to go on with a test that has since ended at another, Enter shows its result.
  If the record has been removed, Enter says so. A terminal that offered a new test still opens one.
- There are no accounts. Namesakes share a record, and anyone who types a student's name can carry
  on their test and see its result.
- The shape of an apostrophe and the dot on an i don't count in a name. A record is still found if
  its file is renamed within results/.
- A spelling that has a record goes on in it. If it has several, that's the file that the program
  named, or else the first by file name. Any other spelling goes on where the spelling in the
  student's oldest record does.
- Reports use today's alternatives, common words and pass mark. A later alternative counts for its
  own gap, in any file that counts as that passage. If the text has been edited, the gap's word is
  found by the words around it, and if it was removed, the same word elsewhere stands in for it.
  Once it has moved, the alternatives that it had can't be withdrawn.
- A remembered alternative counts even if the same word elsewhere stands in for the one that has
  gone. A word has also gone if more than a tenth of its text has changed, with most of the eight
  words on each side of it. If it comes back without the alternative, that withdraws it.
- If a passage with an alternative is removed, and a copy without it stays, the alternative is kept
  for those who opened either before the teacher's screen saw it go.
- If the word is in a copy or a rewritten text, a remembered alternative can be withdrawn there,
  once the teacher's screen has loaded that text with it.
- A word is still its gap's word, for alternatives, Answers and dismissals, if only its case or the
  shape of an apostrophe or a hyphen has changed. So is one that differs by the dot on an i.
- A record from when a line break, a zero-width space, ‘, ´ or · split a word is marked by the words
  as they were split then. Its wrong answers for a piece of what's now one word aren't in Answers.
- A passage keeps the level that it was taken at. If that level is renamed or removed, the result
  stops counting and shows "unknown level", until the level has its old name again.
- Without common-words.txt, a word is common if it's in two passages or more, and in at least a
  fifth of them. Exact copies count once, and a corrected copy counts as another passage.
- The teacher is told which passages count as one, and they aren't enough to confirm a level.
- A student's terminal reads the course again whenever a passage is opened or handed in. If it's
  faulty then, the last one that loaded is used. The teacher's terminal reads it again at `r`
  and at `a`, and accepts nothing while it's faulty.
- One faulty passage stops the course from loading, and every faulty one is named.
- A student whose file is damaged can't take the test until it's mended or removed. If it's
  removed, or has been renamed too, they start afresh and can be given the same passages.
  A spelling that goes on in another of their records isn't stopped. A damaged file from when
  accents counted, for a name with an accent or a hyphen, stops only that spelling.
- In a narrow window, the passage's and the gap's numbers come before the title and the name.
- A student's report has scores only. Wrong answers are for the teacher. Dates are in UTC.
- A row of Answers shows the first of its spellings by code point. A capital I is read as ı if its
  word has an ı or an İ, or in the list, if someone gave that gap the spelling with ı.
- A wrong answer is listed while its word is in the text, even if that word is no longer cut.
- Each record has its own report, so a test that's in two records is listed as two changes.
- A word with marks around a part of it is written out whole when an answer is accepted, so
  `well-{known|read}` becomes `{well-known|well-read|well-made}`.
- An answer with `|`, `{` or `}` can't be accepted. Nor can one for a word that touches another, as
  in `[un]happy`.
- `a` waits for another `a` only if the changes of level differ, and not if just the students do.
- A dismissal follows its word from draft to draft, through those in the course or in a record. If
  a text shares only its file name, half of the eight words on each side have to be there too.
- If a dismissed gap's word is removed, its answers stay dismissed at the word that stands in for
  it, until someone gives that answer for that word itself.
- The dismissed list has only answers that would otherwise be in the main list. Enter opens one
  there too, and on that page `d` restores it.
- While the dismissals can't be read, every wrong answer is listed, and can be accepted.
