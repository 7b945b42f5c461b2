# Meters east, meters north and a name.
route Windy Pass
2000 9700 Lake strip
9000 11000 The forks
18000 9000 Summit
28000 7000 Mine
