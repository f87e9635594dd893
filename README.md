# Find Your Reading Level

A placement test for the terminal, made from a teacher's own passages. After the opening sentence,
every second word loses its second half, and the student types the missing letters:

    More and more people are choosing to cycle to work. Although t__ journey
    some_____ takes lon___, it i_ cheaper th__ driving a__ much bet___ for yo__ health.

A pass leads to a harder passage, and a fail to an easier one. With six levels, a steady student
takes four to six passages. The report gives a likely level, or a range if the results conflict,
with each passage's scores for common words and for rarer ones.

## Running it
`stet build` writes the program to tmp/main. example/ is a small English course to try it on. Its
levels are only illustrative.

    tmp/main student example    # students take the test, one after another
    tmp/main teacher example    # reports with wrong answers, and how each passage was cut
    tmp/main report example     # prints every report

Each screen lists its keys. In a passage, Tab, Space, Enter and the arrows move between gaps,
Backspace erases, Ctrl-D hands in, and Page Up and Page Down scroll. Several terminals can share one
course.

## Making a course
A course is a folder of UTF-8 text files.

| File | What it has |
|-|-|
| course.txt | The levels, and any other settings |
| passages/NAME.txt | One passage. Two at each level are enough for one test, and a retest needs more |
| common-words.txt | Optional. The words that count as common, in every form, with spaces between them |
| results/ | A file for each student, which the program writes |

In course.txt, only `Levels` is needed, easiest first:

    Levels: A1, A2, B1, B2, C1, C2
    Pass mark: 60
    Never cut: deux, trois, quatre
    Cut capitals: no

A passage has its level and then its text, with no title. About 60 words give 25 gaps.

    Level: A2

    Maria lost her bag. It was dark {grey|gray}, and it held a book by [bell hooks].

- `{grey|gray}` has the text's word first, and then other answers to accept. You can add one after
  a test, and the reports are marked again.
- `[bell hooks]` is never cut. Nor is a word with a capital or a digit, a one-letter word, or a
  number in English words. List another language's number words under `Never cut`.
- For German, `Cut capitals: yes` lets nouns be cut. Then put each name in brackets, once in each
  passage, or under `Never cut`. Do that too in a script that has no capitals.

## What's proved
- No word that was found to be a name, a number or one letter long is cut, nor one in what was found
  to be the opening sentence. Of the rest, every second one is. Finding them, and where a word is
  halved, are only tested.
- A gap accepts its word and each of its alternatives, and nothing else. Reading the alternatives
  from a file, and ignoring case, are only tested.
- A student's record never has the same passage twice. A passage that's opened is new to the record,
  and is added to it, and neither opening nor handing in removes one. Telling whether two passages
  or two names are the same is only tested.
- The level that's chosen after a pass is never easier, nor after a fail harder. It's the next one
  up or down, if that has an unseen passage and fewer than two results.
- Results that conflict give a range. It reaches every level that was passed, and starts below every
  level that was failed.
- Common and rarer words add up to the whole score.

The rest is only tested: the screens, the report's wording, which words are common, turning scores
into passes, and saving, including on a full disk, after a power cut and from three terminals at
once. A saved record is checked for repeated passages each time it's read.
