# Find Your Reading Level

A placement test for the terminal, made from a teacher's own passages. After the opening sentence,
every second word loses its second half, and the student types the missing letters:

    More and more people are choosing to cycle to work. Although t__ journey
    some_____ takes lon___, it i_ cheaper th__ driving a__ much bet___ for yo__ health.

A pass leads to a harder passage, and a fail to an easier one. With six levels, a steady student
takes four to six passages. The report gives a likely level, or a range if the results conflict,
with each passage's scores for common words and for rarer ones.

## Running it
`stet build` writes the program to tmp/main. example/ is a small English course to try it on. Its
levels are only illustrative.

    tmp/main student example    # students take the test, one after another
    tmp/main teacher example    # reports, how each passage was cut, and wrong answers to review
    tmp/main report example     # prints every report

Each screen lists its keys. In a passage, Tab, Space, Enter and the arrows move between gaps,
Backspace erases, Ctrl-D hands in, and Page Up and Page Down scroll. In a small window, Up and Down
scroll the welcome. Several terminals can share one course.

## Making a course
A course is a folder of UTF-8 text files.

| File | What it has |
|-|-|
| course.txt | The levels, and any other settings |
| passages/NAME.txt | One passage. Two at each level are enough for one test, and a retest needs more |
| common-words.txt | Optional. The words that count as common, in every form, with spaces between them |
| results/ | A file for each student, which the program writes |
| dismissed.json | The answers that you've dismissed, which the program writes |
| remembered.json | The alternatives that your screen has loaded or accepted, which the program writes |

In course.txt, only `Levels` is needed, easiest first:

    Levels: A1, A2, B1, B2, C1, C2
    Pass mark: 60
    Never cut: deux, trois, quatre
    Cut capitals: no
    Move on: no

If you rename a level, the results at that level stop counting, until it has its old name again.

A passage has its level and then its text, with no title. About 60 words give 25 gaps.

    Level: A2

    Maria lost her bag. It was dark {grey|gray}, and it held a book by [bell hooks].

- `{grey|gray}` has the text's word first, and then other answers to accept. You can add one after
  a test, and the reports are marked again. `well-{known|read}` works too.
- `[bell hooks]` is never cut, here or elsewhere in the passage. Nor is a word with a capital or a
  digit, a one-letter word, or a number in English words. List another language's number words
  under `Never cut`.
- These need brackets: `[Am 3. Mai]`, or the opening sentence ends at "3.", and
  `[Alexander the Great]` and `[anna@school.org]`, or "the" and "anna" can be cut.
- Text from a PDF can keep its line breaks. One after a soft hyphen joins the word, and so does one
  after an ordinary hyphen, which stays. A blank line never joins. A typesetter's hyphen can't be
  told from a word's own, so "Bir-" at the end of a line gives "Bir-mingham", which brackets or
  `Never cut` don't know as "Birmingham". Take such hyphens out.
- For German, `Cut capitals: yes` lets nouns be cut. Then put each name in brackets, once in each
  passage, or under `Never cut`. Do that too in a script that has no capitals. Another form of a
  name, such as "Annas", needs its own brackets.

## Typing straight on
With `Move on: yes` in course.txt, students needn't press Tab between gaps, and the help under the
passage tells them so. It's `no` unless you set it. A passage goes by the setting that it was opened
with.

- Once a gap's blanks are filled, rightly or wrongly, the next letter goes into the next gap, and the
  highlight goes with it. So Tab, Space or Enter after a full gap still moves just one gap.
- Typing moves on only into an empty gap, and never past the last one.
- An accent stays with its letter, and pasted text all goes into the current gap.
- Backspace in an empty gap goes back to the gap before, and erases nothing.

If what's typed straight on can be read as a right answer for every gap, each at least filling its
blanks, it gets full marks. Where it can be read in two ways, as after `{dog|dogs}`, the letters wait
in their gap until later ones, or handing in, decide. A wrong answer with too few or too many letters
can put a student out of step, since the program can't know what they meant.

A right answer needn't fit its blanks. An answer that begins with the letters shown has room for as
many letters as the whole word has, right or wrong, unless it's itself a right ending or alternative.
So "passbook" at `pass____` stays in its gap just as "passport" does.

A long alternative, such as "greyish" for `{grey|greyish}`, isn't broken up. Its letters stay in the
gap while they could still become that answer, and move on if they don't. A shorter alternative, such
as "color" for `{colour|color}`, is best followed by Tab. Without it, it's only recognized if the
letters after it are right too, and run past the blanks.

A student who watches the highlight can take a hint from an alternative, or from an ending that
itself begins with the letters shown, as in "eel". So they can in a word with a letter that's typed
as two, such as ĳ. After a virama, a consonant moves on only if the ending before it is right.

## Reviewing wrong answers
On your screen, Tab goes round Students, Passages and Answers. Answers has a row for each gap and
each answer to it that's marked wrong today, with the most students first. Press `r` for new
hand-ins. An answer follows its gap into a renamed or corrected passage, and goes to the first file
by name that counts as that passage and has the word. Empty answers aren't listed, nor are those
whose passage or word has gone.

An answer is the letters that were shown and then those typed, in lower case, here and in reports.
If what was typed begins with the letters shown, they aren't repeated. That's a guess: someone who
types "mur" after `mur___` is right, but "murs" is listed as "murs", even if they meant "murmurs".

| Key | Where | What it does |
|-|-|-|
| Enter | The list | Shows the answer in today's text, who gave it, and each result that it would change |
| `a` | That page | Accepts it, so that `{grey\|gray}` in your file might become `{grey\|gray\|green}` |
| `d` | Either | Dismisses it for that gap. It stays wrong, and stays off the list |
| `s` | The list | Switches to the dismissed answers and back. There, `d` restores one |

Accepting is the only time that the program changes a file of yours, and it changes only that word.
To take it back, edit the file. Nothing is written, and you're told why, if the file has changed
since your screen loaded it, can't be written or can't have that alternative, or if the course no
longer loads. If other results would change by now, you get the new page, and press `a` again.

If dismissed.json can't be read, your screen says so, and you can't dismiss anything until it's
mended or removed. Everything else goes on as usual.

## Changing or removing a passage
While a gap's word is in its passage, the alternatives in your file decide, so you can withdraw one
by taking it out. But once the word has moved, a student keeps those that it had when they opened it.
Once the word or the passage has gone, the gap also keeps the alternatives that your screen last
loaded or accepted for it.

An edit that your screen never loaded can't be remembered. So if you add or withdraw an alternative
by hand, open your screen or press `r` before you remove its word or its passage.

If remembered.json can't be read or written, your screen says so, and everything else goes on. While
it can't be read, nothing more is remembered, marks that rest on it are missing, and a printed report
warns you. It's left as it is, for you to mend or remove.

## Which passages a student has seen
Two passages are the same if they have the same file name, or if adding, removing or replacing at
most one word in ten turns one into the other. Case, punctuation, brackets and alternatives don't
count, and the comparison is with the text as the student saw it. There are two limits:

- The longer text's words are counted, and rounded down, so 15 words allow one change and 60 allow
  six. A passage that's renamed and changed by more than that is new, and can be given again.
- A passage that was opened before the program had this rule is known only by its file name and its
  exact words. If you both rename and correct it, that student can be given it again.

A student is the name that they type, and it's shown as they first typed it. Case, spacing and
accents on Latin and Greek letters don't count, and a hyphen counts as a space. So "Jose Garcia" is
José García, and "Anne Marie Roy" is Anne-Marie Roy. Letters such as ø and ł are letters of their
own, and marks in other scripts count. Accents still count in answers.

Two people whose names differ only in those ways are namesakes. Namesakes share a record, so one of
them should add something to their name.

You can copy a record from another computer into results/, under any name that ends in .json. A
passage counts as seen if it's in any readable record with the student's name. The student goes on
in just one record, and each keeps its own tests and its own report.

## What's proved
The numbers are those of the rules in NOTES.md. REVIEWS.md has the known bugs, which are in the parts
that aren't proved.

- **What stays whole (1).** In a loaded passage, no word is cut that has a digit, has one letter, is
  in brackets, or is on the `Never cut` list or the list of English numbers. Nor is a word with a
  capital, unless `Cut capitals` is on. Even then, it isn't cut if it's in brackets elsewhere in the
  passage. Nor is the opening sentence, which ends only at a stop or at the end of the text.
  - Only tested: where a word begins and ends, reading brackets and settings, what's on the list of
    English numbers, which stops end a sentence, names such as "Leonardo da Vinci" and "bbc.co.uk",
    that bracketed words in lower case stay whole elsewhere, and that line breaks and the shape of
    an apostrophe change none of this (18).
- **What's cut (2).** After the opening sentence, one word is left, the next is cut, and so on. A cut
  that falls on a protected word moves to the next word that can be cut. A word is protected only
  for one of the reasons above, or because it has a dot or a capital, is a particle such as "van", or
  repeats what's in brackets. A gap shows the first half of its word's letters, rounded down, and at
  least one.
  - Only tested: that `Cut capitals` does let nouns be cut, that some letters are always hidden, and
    finding the repeats.
- **Marking (3).** An answer is right if it spells the word that was cut or one of the teacher's
  alternatives, today's or remembered, and is wrong otherwise. Today's alternatives count if
  today's text has that word, in any case and with any shape of apostrophe or hyphen. If an edit has
  moved or removed the word, the alternatives that it had when the passage was opened still count.
  Opening or handing in a passage reads the teacher's files again, and goes by them if they load. A
  passage is passed exactly when its right answers reach the pass mark.
  - Only tested: reading alternatives from a file, which spellings count as the same, which word is
    the gap's if an edited text has that word several times, which alternatives are remembered, and
    marking a record from when more words were split. So it's only tested that removing a passage or
    changing a word's case takes no mark away (16).
- **No repeats (4).** A passage is never added to a record that has the same one, and nothing
  removes one from it. A passage that's opened is also in none of the other records that were found
  for the student, and goes on the screen only after a save has succeeded. The program writes a record
  only to open a passage or to hand one in.
  - Only tested: telling whether two passages or two names are the same, which includes counting the
    changed words, and finding a student's records and the one to go on in.
- **Climbing (5).** Within a test, a pass never leads to an easier passage, nor a fail to a harder
  one. The passage that was handed in last decides. The next is one level up or down, if that level
  has an unseen passage and fewer than two results. A test can start as long as there's an unseen
  passage.
  - Only tested: where a test starts, whether it goes on or ends when the next level can't be tried,
    and that a late hand-in from an earlier test doesn't steer the next.
- **Conflicts (6).** A finished test's level or range comes from all of its own results, and no
  others. The range reaches every level that was passed, and starts below every level that was
  failed. Results that conflict give a range, and a sentence that names the hardest pass and the
  easiest fail. A passage's row is marked as a conflict exactly when another result disagrees with
  it.
  - Only tested: which test a screen reports on, laying the rows out as a table, its total, and the
    rest of the report's wording.
- **Answers (7).** Any passage that was opened can be handed in, so long as the record that it was
  opened in is found and can be saved. Otherwise the answers stay on the screen. Handing in stores
  what was typed, gap by gap, and leaves the answers to every other passage as they were. Each answer
  counts once: in the score for common words if the word that was cut is common, and otherwise in
  the score for rarer ones.
  - Only tested: finding that record again, and reading or working out the common words.
- **Going on (9).** A terminal that offered to go on with a test opens a passage only in that test.
  - Only tested: that if the test has ended, it shows the result and leaves the record as it was,
    and that it starts nothing if the record has been removed.
- **Accepting (10).** The program writes a passage only to accept an answer. An accepted answer
  makes no right answer wrong. That the new text reads as the old one, with just that alternative
  added to that word, is checked on every call, before anything is written.
  - Only tested: that a good answer isn't refused, that the bytes outside the word stay, that the
    whole file loads with the same gaps, even after a crash, that a last-moment edit is kept, and
    gathering the rows. An editor's save in the instant before the file is replaced can be lost.
- **Changes of level (11).** An answer is accepted only if its page lists exactly the changes that
  it makes to finished tests' results. That goes by the course and the readable records as they are
  when you press `a`.
  - Only tested: drawing them, that a test in two records is listed twice, that hand-ins wait
    meanwhile, and that reports from the saved file agree.
- **Dismissing (12).** Dismissing or restoring an answer leaves the course and the records on your
  screen as they were, so no mark changes. Students' terminals and printed reports never load the
  dismissals.
  - Only tested: saving a dismissal, which rows it hides, and keeping dismissals from two terminals
    or in a damaged file.
- **Typing (13 to 15).** A key changes only the current gap and, with `Move on`, later ones that were
  empty. A typed character is added once, after the current gap's letters, and they keep their order
  if some move on. Typing never goes round to the first gap. A letter that makes its gap right moves
  nothing on, and if the current gap is right, it stays right when the student hands in. Backspace
  changes gap only from an empty one, and then goes back one and erases nothing. Without `Move on`,
  neither a letter nor Backspace leaves the gap. A passage keeps the setting that it was opened with.
  - It's only tested that right answers typed straight on end up in their own gaps (17), and that
    the highlight doesn't depend on the hidden letters.
  - Only tested: reading the setting, which characters are ignored, that letters do move on and
    which of them, that the start of a longer answer waits for the rest, and that accents and pasted
    text aren't moved on by later typing.

The proofs are about calls that return, so they don't rule out a panic, and they trust Stet's
libraries. They stop at the screen and at the disk. Drawing, keys, and that a saved record reads
back the same are only tested, including on a full disk, after a power cut and from three terminals
at once. It's also only tested that a valid course loads, and that older records open (8).

Checked at run time: a saved record is refused if it has a file name or the exact words of a passage
twice, each time that it's read.
