# Notes

## Open questions about the spec
- **How is a name known?** A program can't tell "Will" or "Rose" at the start of a sentence from an
  ordinary word. "Never cut" is taken as the stronger rule, so no word with a capital is cut, unless
  the teacher says that she marks the names herself.
- **What happens to "every second word" at a word that can't be cut?** The cut moves on to the next
  word that can be, and the count starts again from there.
- **What does "your level" mean?** It's the hardest level that the student can already read, and not
  the class to join next.
- **Who is the same student?** There are no accounts. A student is the name that they type.

## Rules that must always hold
1. A name, a number or a one-letter word is never cut, and nor is the opening sentence.
2. Apart from those, every second word loses its second half.
3. I'm never marked wrong for the text's own word, or for one of my teacher's alternatives.
4. I never see a passage twice, even after a crash, on a later day or at a second terminal.
5. Passing never gets me an easier passage, and failing never gets me a harder one.
6. If my results conflict, I get a range that covers both sides, and I'm shown why.
7. Answers that I've handed in aren't lost, and each counts once, as a common word or a rarer one.
