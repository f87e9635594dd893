# Reviews

## 2027-01-07, at 7dd0b2a
I read the code, and typed into the built program on a terminal. These gave no bug: 24 random
students in example/ with `Move on`, many just at or under the pass mark; three terminals at once
under three spellings of a name; accepting and dismissing; 1,000 records; a record cut short; pasted
and invisible spaces; control characters in a passage; German and Korean; and windows from 1×1 to
300×80. A course can be reached through a link. A link that leads out of it is refused, with a
message.

### Bugs, worst first
Each course has `Levels: A1` and just the passage given, unless it says otherwise.

1. **`Move on` breaks up a teacher's alternative, and fails a student who typed only right answers.**
   - Input: `Move on: yes`, and "Tom has a farm. His {dog|dogs} may seem very angry, but the children
     are never afraid." Type `ogsemgryhereaid`, which is ogs, em, gry, he, re and aid, and hand in.
   - Right: 6/6 and A1, as with Tab between those endings. SPEC.md says that alternatives are always
     accepted, and README.md that a right answer too long for its blanks "isn't broken up".
   - Seen: at the first "e", "dogs" turns into "dog", and the next gap shows `sese`. The report has
     1/6 and "below A1", with "seem (se), angry (anmgr), the (tyh), are (aer), afraid (afreaid)".
     NOTES.md's line on keeping the shortest answer describes this, but rule 3 forbids the result.

2. **Changing a word's capital or apostrophe takes away its accepted answers, and lowers a level
   without warning.**
   - Input: "Maria looked up. Oh, grey clouds came." Ana hands in `ay` and `me`. The teacher accepts
     "gray", and Ana has 2/2 and A1. She then corrects the punctuation in the same file, to "Maria
     looked up. Oh! {Grey|gray} clouds came."
   - Right: still 2/2 and A1. The word and its alternative are still there, case doesn't count, and
     README.md says that an answer follows its gap into a corrected passage (also rule 3).
   - Seen: 1/2 and "below A1", with "grey (gray)" missed. Answers is empty, so she can't accept it
     again.
   - The same happens with "Tom is at home. We don't see him.", the answers `nt` and `im`, and "dont"
     accepted, once `{don't|dont}` becomes `{don’t|dont}`.

3. **With `Move on`, the text's own words are marked wrong after a word that ends in a virama.** Many
   Malayalam words do, and some Hindi ones.
   - Input: `Move on: yes`, and "ഇത് എന്റെ വീട്. അവൻ നല്ലവനാണ് എന്ന് അമ്മ ഇന്നലെ പറഞ്ഞു." Type the three
     endings `വനാണ്`, `മ്മ` and `റഞ്ഞു` with nothing between them, and hand in.
   - Right: 3/3, as with Tab between them. Each is just what was cut (rule 3, and the ticket's first
     point).
   - Seen: 0/3 and "below A1". The first gap keeps the second's letters, as "നല്ലവനാണ്മ്മ".
   - The same happens with "यह घर है। वह अर्थात् मेरा कमरा बहुत बड़ा है।" and `र्थात्`, `मरा` and `ड़ा`.

4. **A name is cut if it has ‘, ´ or Catalan's · inside it.**
   - Input: "We flew west. On O‘ahu we met Ulug‘bek and Ka´ena. They don´t like rain." Or "Som a
     Barcelona. El Marcel·lí té una col·lecció al Paral·lel avui."
   - Right: the names stay whole (SPEC.md, rule 1), as "O’ahu" and "Ulug'bek" do. "don´t" and
     "col·lecció" are one word each. NOTES.md says that an apostrophe's shape doesn't count.
   - Seen: `O‘a__`, `Ulug‘b__`, `Ka´e__` and `d__´t`, and `Marcel·l_`, `col·lec___` and `Paral·l__`.

5. **Copying in a record can stop an open passage from being handed in.**
   - Input: three passages. Ana hands in one, and the teacher renames her record to results/ana.json
     and keeps a copy. While Ana has her second passage open, the teacher puts that copy in as
     results/ana-laptop.json. Ana hands in.
   - Right: it's saved in ana.json, which has the open passage. Renaming and copying in are both
     allowed, and README.md says that any passage that was opened can be handed in.
   - Seen: "Not saved. … this passage is no longer in your file in results/". The answers stay on
     the screen, and the report has the passage as "not handed in".

### For the owner to decide
README.md or NOTES.md allows each of these. I tried them, and they could hurt someone.

- **Correcting a typo doesn't mend a mark.** A student who gives "receive" for the text's "recieve"
  is still wrong once it's corrected, and the answer leaves Answers. Writing `{gray|grey}` where the
  text had "grey" doesn't make an earlier "gray" right either.
- **A reused file name counts as the old passage.** After 1.txt is renamed 2.txt, and an unrelated
  1.txt is added, a student who saw only the old one has "seen every passage". The new one's
  `{was|went}` also made her old "went" right, and turned a fail into a pass.
- **A passage inside a longer one is given again,** if the longer adds more than a tenth.
- **A renamed record that's damaged is skipped at sign-in.** The student is welcomed as new, and gets
  the same passage again.
- **A student can leave a hard passage at no cost,** and get another at that level. The report lists
  it, but the level doesn't allow for it.
- **Anyone can type a student's name,** and go on with their test.
- **Renaming a level** turns finished results at that level into "unknown level".
- **Without brackets,** "the" in "Alexander the Great" and "van" in "van Gogh" are cut, and so is the
  opening sentence `"Stop!" Tom said to the old man.` Brackets don't carry across a capital:
  `[bell hooks]` leaves `Bell ho___`, and `[Van Gogh]` leaves `v__ Gogh`.
- **With `Move on`:**
  - The highlight gives a word away. At `col___` for "colour", "colo" stays and "colx" moves on.
  - A shorter alternative and then one wrong answer put later right answers out of step. For
    `{colour|color}`, "very", "and" and "bright", `orxxndght` gives "colorx", "vexn", "adg" and "briht".
  - The last ending can stay in the gap before. In "His {dog|dogs} liked us.", `og` and `s` score
    1/2, though the student is told that a gap is empty.
