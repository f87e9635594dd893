# Find Your Reading Level

This program helps a language teacher to place new students, with a test that's made from her own
passages. It runs in a terminal. After a passage's opening sentence, every second word loses its
second half, and the student types the missing letters:

    More and more people are choosing to cycle to work. Although t__ journey
    some_____ takes lon___, it i_ cheaper th__ driving a__ much bet___ for yo__ health.

A pass leads to a harder passage, and a fail to an easier one. With six levels, a steady student
takes four to six passages. The report gives a likely level, or a range if the results conflict,
with each passage's scores for common words and for rarer ones.

## A first test
From the project's folder, build the program, make a course with one passage, and start a test:

    stet build
    mkdir -p tmp/demo/passages
    echo "Levels: A1" > tmp/demo/course.txt
    echo "was and" > tmp/demo/common-words.txt
    echo "Level: A1
    Maria lost her bag. It was small and grey, and her passport was inside it." > tmp/demo/passages/bag.txt
    tmp/main student tmp/demo

1. Type `Ana` and press Enter. Press Enter again to open the passage.
2. Type `as nd nd book ide`. Each space moves to the next gap, and "book" is a mistake.
3. Press Ctrl-D and then `y` to hand in.
4. Press Esc to make way for the next student, and Esc again to quit.

Now print the report:

    tmp/main report tmp/demo

It looks like this, with today's date:

    Ana, test 1, 2027-01-08
    Likely level: A1
    The hardest level passed was A1. Nothing was failed. The course goes no higher.

    #  Level  All words  Common words  Rarer words  Result
    1  A1      4/5  80%      3/3 100%     1/2  50%  passed
       Total   4/5  80%      3/3 100%     1/2  50%

    A passage is passed at 60% of all words.

    1. bag.txt
    Common words missed: none
    Rarer words missed: passport (passbook)

`tmp/main teacher tmp/demo` opens your own screen, which has the reports, shows how each passage was
cut, and lists wrong answers to review. To try a test with six levels, use `example` in place of
`tmp/demo`. That course's levels are only illustrative.

## What's proved, and what's only tested
`stet prove` checks the first column for every input. `stet test --scripts` tries the second on
examples, and the [known limits](#known-limits) below still apply. The numbers are those of the rules
in NOTES.md.

| What's proved | What's only tested |
|-|-|
| The opening sentence is never cut. Nor is a word that has one letter or a digit, is in brackets, or is listed as a number or under `Never cut`. Nor is one with a capital, unless `Cut capitals` is on (1). | Tests cover where words and sentences end, reading brackets and settings, the list of numbers, and other names, such as "Leonardo da Vinci". |
| Every second word is cut, and a cut that falls on a protected word moves to the next that can be cut. A gap shows half of its word, rounded down (2). | Tests check that some letters are always hidden, and that `Cut capitals` does let nouns be cut. |
| An answer is right just when it spells the word that was cut, or an alternative that was found for its gap. A passage is passed just when it reaches the pass mark (3). | Tests cover reading alternatives, comparing spellings, finding a word in an edited text, and which alternatives are remembered (15). |
| A passage is shown only once it's saved as seen, and never if it counts as one in the records that were found for the student (4). | Tests cover finding those records, and telling whether two passages or two names are the same. |
| Within a test, a pass never leads to an easier passage, nor a fail to a harder one (5). A terminal that offered to go on with a test opens a passage only in that test (9). | Tests cover where a test starts, and what happens when the next level can't be tried. |
| A result comes from its own test's passages. If they conflict, it's a range that covers both sides, and their rows are marked (6). | Tests cover which test a screen reports on, and the report's layout and totals. |
| Handing in stores what was typed, or else leaves it on the screen. Each answer counts once, as a common word or a rarer one (7). | Tests cover finding the record again, which words are common, and opening older records (8). |
| A passage's file is written only to accept an answer. That makes no right answer wrong, and changes just the results that you were shown, going by the records that can be read (10, 11). | Tests check that a good answer isn't refused, that the rest of the file is kept even after a crash, and that reports from the saved file agree. |
| Dismissing or restoring an answer changes no mark (12). | Tests cover saving a dismissal, and which rows it hides. |
| A typed letter goes into one gap, in order, and changes no answer in a later gap. Without `Move on`, neither a letter nor Backspace leaves the gap (13). | Tests cover which characters are ignored, which letters move on, and that right answers typed straight on get full marks (14). |

The proofs are about calls that return, so they don't rule out a crash, and they trust Stet's
libraries. They stop at the screen and at the disk. Drawing, keys, loading a course and reading a
record back are only tested, including on a full disk, after a power cut and from three terminals at
once.

Two rules are checked on every call. Before an accepted answer is written, the new text has to read
as the old one with just that alternative added. A record is refused whenever it's read if it has a
file name or the exact words of a passage twice.

## Giving the test
Each screen lists its keys. In a passage, Tab, Space, Enter and the arrows move between gaps,
Backspace erases, Ctrl-D hands in, and Page Up and Page Down scroll. In a small window, Up and Down
scroll the welcome.

Several terminals can share one course. Computers that share or copy records need the same release
of the program, since an earlier one may refuse a later one's record, or drop part of it.

## Making a course
A course is a folder of UTF-8 text files.

| File | What it has |
|-|-|
| course.txt | The levels, and any other settings |
| passages/NAME.txt | One passage. Two at each level are enough for one test, and a retest needs more |
| common-words.txt | Optional. The words that count as common, in every form, with spaces between them |
| results/ | A file for each student, which the program writes |
| dismissed.json | The answers that you've dismissed, which the program writes |
| remembered.json | The alternatives that your screen has loaded or accepted, which the program writes |

In course.txt, only `Levels` is needed, easiest first:

    Levels: A1, A2, B1, B2, C1, C2
    Pass mark: 60
    Never cut: deux, trois, quatre
    Cut capitals: no
    Move on: no

A passage has its level and then its text, with no title. About 60 words give 25 gaps.

    Level: A2

    Maria lost her bag. It was dark {grey|gray}, and it held a book by [bell hooks].

- `{grey|gray}` has the text's word first, and then other answers to accept. You can add one after
  a test, and the reports are marked again. `well-{known|read}` works too.
- `[bell hooks]` is never cut, here or elsewhere in the passage. Nor is a word with a capital or a
  digit, a one-letter word, or a number in English words. List another language's number words
  under `Never cut`. [Known limits](#known-limits) has some texts that need brackets.
- Text from a PDF can keep its line breaks. One after a soft hyphen joins the word, and so does one
  after an ordinary hyphen, which stays. A blank line never joins. A typesetter's hyphen can't be
  told from a word's own, so "Bir-" at the end of a line gives "Bir-mingham", which brackets or
  `Never cut` don't know as "Birmingham". Take such hyphens out.
- For German, `Cut capitals: yes` lets nouns be cut. Then put each name in brackets, once in each
  passage, or under `Never cut`. Do that too in a script that has no capitals. Another form of a
  name, such as "Annas", needs its own brackets.

## Typing straight on
With `Move on: yes` in course.txt, students needn't press Tab between gaps, and the help under the
passage tells them so. It's `no` unless you set it. A passage goes by the setting that it was opened
with.

- Once a gap's blanks are filled, rightly or wrongly, the next letter goes into the next gap, and the
  highlight goes with it. So Tab, Space or Enter after a full gap still moves just one gap.
- Typing moves on only into an empty gap, and never past the last one.
- An accent stays with its letter, and pasted text all goes into the current gap.
- Backspace in an empty gap goes back to the gap before, and erases nothing.

If what's typed straight on can be read as a right answer for every gap, each at least filling its
blanks, it gets full marks. Where it can be read in two ways, as after `{dog|dogs}`, the letters wait
in their gap until later ones, or handing in, decide. A wrong answer can put a student out of step
(see [Known limits](#known-limits)).

A right answer needn't fit its blanks. An answer that begins with the letters shown has room for as
many letters as the whole word has, right or wrong, unless it's itself a right ending or alternative.
So "passbook" at `pass____` stays in its gap just as "passport" does.

A long alternative, such as "greyish" for `{grey|greyish}`, isn't broken up. Its letters stay in the
gap while they could still become that answer, and move on if they don't. A shorter alternative, such
as "color" for `{colour|color}`, is best followed by Tab. Without it, it's only recognized if the
letters after it are right too, and run past the blanks.

A student who watches the highlight can take a hint from an alternative, or from an ending that
itself begins with the letters shown, as in "eel". So they can in a word with a letter that's typed
as two, such as ĳ. After a virama, a consonant moves on only if the ending before it is right.

## Reviewing wrong answers
On your screen, Tab goes round Students, Passages and Answers. Answers has a row for each gap and
each answer to it that's marked wrong today, with the most students first. Press `r` for new
hand-ins. An answer follows its gap into a renamed or corrected passage, and goes to the first file
by name that counts as that passage and has the word. Empty answers aren't listed, nor are those
whose passage or word has gone.

An answer is the letters that were shown and then those typed, in lower case, here and in reports.
If what was typed begins with the letters shown, they aren't repeated. That's a guess: someone who
types "mur" after `mur___` is right, but "murs" is listed as "murs", even if they meant "murmurs".

| Key | Where | What it does |
|-|-|-|
| Enter | The list | Shows the answer in today's text, who gave it, and each result that it would change |
| `a` | That page | Accepts it, so that `{grey\|gray}` in your file might become `{grey\|gray\|green}` |
| `d` | Either | Dismisses it for that gap. It stays wrong, and stays off the list |
| `s` | The list | Switches to the dismissed answers and back. There, `d` restores one |

Accepting is the only time that the program changes a file of yours, and it changes only that word.
To take it back, edit the file. Nothing is written, and you're told why, if the file has changed
since your screen loaded it, can't be written or can't have that alternative, or if the course no
longer loads. If other results would change by now, you get the new page, and press `a` again.

If dismissed.json can't be read, your screen says so, and you can't dismiss anything until it's
mended or removed. Everything else goes on as usual.

## Changing or removing a passage
While a gap's word is in its passage, the alternatives in your file decide, so you can withdraw one
by taking it out. But once the word has moved, a student keeps those that it had when they opened it.
Once the word or the passage has gone, the gap also keeps the alternatives that your screen last
loaded or accepted for it.

An edit that your screen never loaded can't be remembered. So if you add or withdraw an alternative
by hand, open your screen or press `r` before you remove its word or its passage.

If remembered.json can't be read or written, your screen says so, and everything else goes on. While
it can't be read, nothing more is remembered, marks that rest on it are missing, and a printed report
warns you. It's left as it is, for you to mend or remove.

## Which passages a student has seen
Two passages are the same if they have the same file name, or if adding, removing or replacing at
most one word in ten turns one into the other. Case, punctuation, brackets and alternatives don't
count, and the comparison is with the text as the student saw it. There are two limits:

- The longer text's words are counted, and rounded down, so 15 words allow one change and 60 allow
  six. A passage that's renamed and changed by more than that is new, and can be given again.
- A passage that was opened before the program had this rule is known only by its file name and its
  exact words. If you both rename and correct it, that student can be given it again.

A student is the name that they type, and it's shown as they first typed it. Case, spacing and
accents on Latin and Greek letters don't count, and a hyphen counts as a space. So "Jose Garcia" is
José García, and "Anne Marie Roy" is Anne-Marie Roy. Letters such as ø and ł are letters of their
own, and marks in other scripts count. Accents still count in answers.

Two people whose names differ only in those ways are namesakes. Namesakes share a record, so one of
them should add something to their name.

You can copy a record from another computer into results/, under any name that ends in .json, while
that student has no passage open. A passage counts as seen if it's in any readable record with the
student's name. The student goes on in just one record, and each keeps its own tests and its own
report.

## Known limits
### While students take the test
- A passage that's handed in late, after its test has ended at another terminal, can end the
  student's next test early, with too low a range. Have them leave such a passage with Esc instead.
- Copying in a student's record while they have a passage open can stop them from handing it in.
  Take the copy out of results/, and have them hand in again.
- There are no accounts, so anyone who types a student's name can go on with their test and see its
  result. Namesakes who start at the same time get no warning. Watch the sign-ins, and give
  namesakes different names to type.
- A student can leave a hard passage and get another at that level, without lowering their result.
  Look for "not handed in" in the report.
- A record that's both renamed and damaged is skipped at sign-in, so its student starts afresh and
  can get the same passages. Mend any record that your screen calls damaged before they come back.
- With `Move on`, one wrong answer can put the later ones out of step. That can happen if it has too
  few or too many letters, follows a shorter alternative, or begins with the letters shown, and so
  gets room for the whole word. In the first test above, `as an nd port ide` scores 4/5, but 1/5
  without the spaces. Tell students to watch the highlight, or to press Space after each gap.

### When you edit the course
- Correcting a word doesn't mend the marks for it. "receive" stays wrong for a student whose text had
  "recieve", and so does "gray" if you change "grey" to `{gray|grey}`. Accept the answer first, and
  then correct the text.
- If a text has a word twice, an edit nearby can make an answer be marked, listed and accepted at the
  wrong one of the two. Check the sentence on the answer's page before you accept. If a mark is lost,
  undo the edit, or give both words the alternative.
- Once an edit has moved a word, an alternative that you withdrew counts again for those who opened
  the passage while it was there. To keep it withdrawn, add and remove no words before it.
- A new passage that reuses an old file name counts as the old one. Students who saw that one don't
  get it, and its alternatives can change their marks. Give each new passage a new name.
- A passage that's inside a longer one counts as new, if the longer adds more than a tenth. Use only
  one of the two, or lengthen the text under its old file name.
- A result keeps the level that its passage had at the time, even if you correct the label. Look for
  that file in the reports, and retest those students.
- If you rename or remove a level, its results show "unknown level" and stop counting, until it has
  its old name again.
- Passages in a folder inside passages/ are left out with no warning, so keep them at the top.

### When you review answers
- Accepting just the letters shown, such as "in" for "into", gives the mark to everyone who left that
  gap empty. Dismiss such an answer instead.
- Another word that's typed in full is listed after the letters shown, so "huge" at `b__` is "bhuge".
  To allow it, write `{big|huge}` in the file.
- If you save a passage in an editor at the instant that an answer is accepted, your edit can be
  lost. Save first, and press `r`.
- Many very long passages make your screen slow. With 60 texts of 2,500 words and 60 students, Answers
  took 15 seconds to open, and accepting took 25. Keep passages short.

### In some texts and languages
- Without brackets, "the" in "Alexander the Great", "van" in "van Gogh" and "anna" in
  "anna@school.org" can be cut. Brackets don't carry over to another case, so `[bell hooks]` doesn't
  protect "Bell hooks". Put each form in brackets.
- The opening sentence ends too early in `"Stop!" Tom said.` and "Am 3. Mai". Put brackets around
  the words on both sides of the stop, as in `[Am 3. Mai]`.
- The Greek question mark (;) doesn't end the opening sentence, so the next sentence has no gaps, and
  the passage may be refused. Begin with a sentence that ends in a full stop.
- A word that ends in a zero-width joiner, as in the older way to write Malayalam's ൻ, is marked
  wrong when it's typed so. Use the newer single letters in your text.
- Persian's half-space counts in an answer, but has no blank. Accept the answers that differ only by
  it.
- Words are found by spaces and punctuation, so Chinese, Japanese and Thai aren't supported.

## Changing the program
AGENTS.md says which module does what, and NOTES.md has the rules that a change must keep.
