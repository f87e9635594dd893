# Reviews
Bugs 1 to 4 of the first review, and 1 and 3 of the second, have since been fixed. So have the first
review's points that the highlight gives a word away, and that the last ending can stay in the gap
before. The rest still stand.

## 2027-01-07, at 7dd0b2a
I read the code, and typed into the built program on a terminal. These gave no bug: 24 random
students in example/ with `Move on`, many just at or under the pass mark; three terminals at once
under three spellings of a name; accepting and dismissing; 1,000 records; a record cut short; pasted
and invisible spaces; control characters in a passage; German and Korean; and windows from 1×1 to
300×80. A course can be reached through a link. A link that leads out of it is refused, with a
message.

### Bugs, worst first
Each course has `Levels: A1` and just the passage given, unless it says otherwise.

1. **`Move on` breaks up a teacher's alternative, and fails a student who typed only right answers.**
   - Input: `Move on: yes`, and "Tom has a farm. His {dog|dogs} may seem very angry, but the children
     are never afraid." Type `ogsemgryhereaid`, which is ogs, em, gry, he, re and aid, and hand in.
   - Right: 6/6 and A1, as with Tab between those endings. SPEC.md says that alternatives are always
     accepted, and README.md that a right answer too long for its blanks "isn't broken up".
   - Seen: at the first "e", "dogs" turns into "dog", and the next gap shows `sese`. The report has
     1/6 and "below A1", with "seem (se), angry (anmgr), the (tyh), are (aer), afraid (afreaid)".
     NOTES.md's line on keeping the shortest answer describes this, but rule 3 forbids the result.

2. **Changing a word's capital or apostrophe takes away its accepted answers, and lowers a level
   without warning.**
   - Input: "Maria looked up. Oh, grey clouds came." Ana hands in `ay` and `me`. The teacher accepts
     "gray", and Ana has 2/2 and A1. She then corrects the punctuation in the same file, to "Maria
     looked up. Oh! {Grey|gray} clouds came."
   - Right: still 2/2 and A1. The word and its alternative are still there, case doesn't count, and
     README.md says that an answer follows its gap into a corrected passage (also rule 3).
   - Seen: 1/2 and "below A1", with "grey (gray)" missed. Answers is empty, so she can't accept it
     again.
   - The same happens with "Tom is at home. We don't see him.", the answers `nt` and `im`, and "dont"
     accepted, once `{don't|dont}` becomes `{don’t|dont}`.

3. **With `Move on`, the text's own words are marked wrong after a word that ends in a virama.** Many
   Malayalam words do, and some Hindi ones.
   - Input: `Move on: yes`, and "ഇത് എന്റെ വീട്. അവൻ നല്ലവനാണ് എന്ന് അമ്മ ഇന്നലെ പറഞ്ഞു." Type the three
     endings `വനാണ്`, `മ്മ` and `റഞ്ഞു` with nothing between them, and hand in.
   - Right: 3/3, as with Tab between them. Each is just what was cut (rule 3, and the ticket's first
     point).
   - Seen: 0/3 and "below A1". The first gap keeps the second's letters, as "നല്ലവനാണ്മ്മ".
   - The same happens with "यह घर है। वह अर्थात् मेरा कमरा बहुत बड़ा है।" and `र्थात्`, `मरा` and `ड़ा`.

4. **A name is cut if it has ‘, ´ or Catalan's · inside it.**
   - Input: "We flew west. On O‘ahu we met Ulug‘bek and Ka´ena. They don´t like rain." Or "Som a
     Barcelona. El Marcel·lí té una col·lecció al Paral·lel avui."
   - Right: the names stay whole (SPEC.md, rule 1), as "O’ahu" and "Ulug'bek" do. "don´t" and
     "col·lecció" are one word each. NOTES.md says that an apostrophe's shape doesn't count.
   - Seen: `O‘a__`, `Ulug‘b__`, `Ka´e__` and `d__´t`, and `Marcel·l_`, `col·lec___` and `Paral·l__`.

5. **Copying in a record can stop an open passage from being handed in.**
   - Input: three passages. Ana hands in one, and the teacher renames her record to results/ana.json
     and keeps a copy. While Ana has her second passage open, the teacher puts that copy in as
     results/ana-laptop.json. Ana hands in.
   - Right: it's saved in ana.json, which has the open passage. Renaming and copying in are both
     allowed, and README.md says that any passage that was opened can be handed in.
   - Seen: "Not saved. … this passage is no longer in your file in results/". The answers stay on
     the screen, and the report has the passage as "not handed in".

### For the owner to decide
README.md or NOTES.md allows each of these. I tried them, and they could hurt someone.

- **Correcting a typo doesn't mend a mark.** A student who gives "receive" for the text's "recieve"
  is still wrong once it's corrected, and the answer leaves Answers. Writing `{gray|grey}` where the
  text had "grey" doesn't make an earlier "gray" right either.
- **A reused file name counts as the old passage.** After 1.txt is renamed 2.txt, and an unrelated
  1.txt is added, a student who saw only the old one has "seen every passage". The new one's
  `{was|went}` also made her old "went" right, and turned a fail into a pass.
- **A passage inside a longer one is given again,** if the longer adds more than a tenth.
- **A renamed record that's damaged is skipped at sign-in.** The student is welcomed as new, and gets
  the same passage again.
- **A student can leave a hard passage at no cost,** and get another at that level. The report lists
  it, but the level doesn't allow for it.
- **Anyone can type a student's name,** and go on with their test.
- **Renaming a level** turns finished results at that level into "unknown level".
- **Without brackets,** "the" in "Alexander the Great" and "van" in "van Gogh" are cut, and so is the
  opening sentence `"Stop!" Tom said to the old man.` Brackets don't carry across a capital:
  `[bell hooks]` leaves `Bell ho___`, and `[Van Gogh]` leaves `v__ Gogh`.
- **With `Move on`:**
  - The highlight gives a word away. At `col___` for "colour", "colo" stays and "colx" moves on.
  - A shorter alternative and then one wrong answer put later right answers out of step. For
    `{colour|color}`, "very", "and" and "bright", `orxxndght` gives "colorx", "vexn", "adg" and "briht".
  - The last ending can stay in the gap before. In "His {dog|dogs} liked us.", `og` and `s` score
    1/2, though the student is told that a gap is empty.

## 2027-01-07, a second review, at a33b779
I looked where the review above didn't, again with the built program on a terminal. These gave no
bug: odd, long and non-UTF-8 file names; odd and pasted student names; accepting into a file with
CRLF and a byte-order mark, or one that was edited meanwhile; a dismissal in a renamed and corrected
passage; lists that shrink under the selection; stray keys in a dialog; Greek capitals; an answer
from 151 students; and reviewing 1,000 students' answers to 120 passages.

### Bugs, worst first
Each course has `Levels: A1` and just the passage given, unless it says otherwise.

1. **Removing a passage from the course takes back its accepted answers, and lowers finished levels
   without warning.**
   - Input: "Maria looked up. Oh, grey clouds came." Ana hands in `ay` and `me`, and the teacher
     accepts "gray". Ben then hands in the same, and both have 2/2 and A1. The teacher removes that
     file, and adds an unrelated passage under another name.
   - Right: both keep 2/2 and A1. She never withdrew "gray", and her alternatives are always accepted
     (SPEC.md, rule 3). README.md promises only those that a gap had when it was opened, but no owner
     would want retiring a text to fail a student.
   - Seen: Ana has 1/2 and "below A1", with "grey (gray)" missed. Ben keeps A1 for the same answers.
     Answers is empty, so it can't be accepted again.
   - Ana loses the mark too if the alternative was added by hand, or if the file stays and the word
     becomes "dark".

2. **After an edit, an answer is marked against another use of its word, and is accepted into the
   wrong gap.**
   - Input: "Tom has pets. His grey dog likes his {grey|gray} cat." Ana hands in `ey`, `ves` and `ay`,
     and has 2/3 and A1. The teacher edits the file to "Tom has pets in his small flat. His grey dog
     likes his old {grey|gray} cat."
   - Right: still 2/3 and A1. The word before "cat" has had that alternative all along (rule 3), and
     NOTES.md says that it's found by the words around it.
   - Seen: 1/3 and "below A1", without warning. Answers shows "His gray dog", "Given by Ana", though
     she typed "grey" there. Accepting it writes `{grey|gray} dog` into the file (against rule 10).

3. **A name is cut if a line break or an invisible character falls inside it,** as in text that's
   copied from a PDF or a web page.
   - Input: `We met today. In Bir<U+00AD>⏎mingham we saw Ban Ki-⏎moon again.`, where ⏎ is a line
     break and U+00AD is a soft hyphen.
   - Right: `In Birmingham w_ saw Ban Ki-moon ag___.`, as without the line breaks (SPEC.md, rule 1).
   - Seen: `In Bir min____ we s__ Ban Ki- mo__ again.` Likewise `well-⏎known` became `we__- known`,
     though NOTES.md says that it's one word.
   - `We met today. In Man<U+200B>chester it rained.` gives `In Manche____ it rai___.` U+2060 splits
     a name too.

4. **A late hand-in from an earlier test can end the next test early, with a lower range.**
   - Input: `Levels: A1, A2, B1`, with four, five and two passages. Ana opens a passage at one
     terminal, and leaves it open. At another she fails A2, passes A1, fails A2 and passes A1, which
     ends test 1. In test 2 she fails A2, passes A1, and opens the last A2 passage. The first
     terminal's passage is now handed in. Then she passes the open one.
   - Right: she climbs to B1, as she does without the late hand-in, and two passes there give "A1 to
     B1". README.md says that a late hand-in from an earlier test doesn't steer the next.
   - Seen: test 2 is over, with "A1 to A2". B1 is never tried, though both its passages are unseen.

5. **A Greek question doesn't end the opening sentence.** Greek's question mark is ";".
   - Input: "Πού είναι η Μαρία; Είναι στο σπίτι με τη μητέρα της."
   - Right: the second sentence is cut, from "στο" on (SPEC.md, rule 2).
   - Seen: the whole course is refused, with "it has no word to cut after its opening sentence". With
     a third sentence it loads, and the second has no gaps.

6. **The text's own ending is marked wrong if it ends in a zero-width joiner.** That's the older of
   the two ways to write Malayalam's final letters, such as ൻ.
   - Input: `ഇത് വീട്. ഇന്നലെ അവന്<U+200D> വന്നു.` Type `വന്<U+200D>`, and hand in.
   - Right: 1/1, since that's the word just as the file has it (rule 3).
   - Seen: 0/1 and "below A1". The newer spelling, `വൻ`, is wrong too. `വന്` without the joiner is
     marked right, though it spells another form of the word.

### For the owner to decide
I tried these too. They're documented or could be meant, but could hurt someone.

- **Namesakes who start together get no warning.** Nguyễn Thị Thúy and Nguyễn Thị Thủy, which are
  different names, both signed in before either opened a passage. Both were welcomed as new. One
  passed everything and the other nothing, and they got one result, "A1 to A2", under the first name.
- **A withdrawn alternative comes back after an unrelated edit.** Taking "cat" out of `{café|cat}`
  turned a pass into a fail. Adding a word to the opening sentence then made it a pass again.
- **Correcting a passage's level doesn't correct its results.** A student who passed an A1 text that
  was mislabeled B1 stays at B1, and the report doesn't say that the label has changed.
- **Accepting "in" for "into" gives the mark to everyone who left that gap empty.** The page lists
  their changes of level, but not why.
- **Another word that's typed in full can't be reviewed as itself.** "huge" at `b__` is listed as
  "bhuge".
- **Persian's invisible half-space counts, but has no blank.** At `کتا___`, `بها` fills the blanks and
  is wrong. In "می‌روم" it's in the part that's shown, so typing it before `روم` is wrong.
- **Passages in a folder inside passages/ are left out,** and nothing says so.
- **Many very long passages slow the teacher's screens.** With 60 texts of 2,500 words and 60
  students, Answers took 15 s to open and `a` took 25 s. With 120 texts of 100 words and 1,000
  students, each took under a second.
