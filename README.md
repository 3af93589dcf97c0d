# Trench seams
Joins overlapping pictures of a trench wall along minimum-cut seams that avoid marked features.
