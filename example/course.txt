# The levels, easiest first.
Levels: A1, A2, B1, B2, C1, C2
Pass mark: 60
