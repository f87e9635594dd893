Level: C1

We tend to think of memory as a faithful record of the past. Yet the evidence suggests
that recollection is an act of reconstruction, vulnerable to suggestion and distorted by
hindsight. Witnesses may describe, with utter conviction, details that were inadvertently
planted during questioning. Courts have consequently grown more {sceptical|skeptical} of
testimony that cannot be corroborated by independent sources.
