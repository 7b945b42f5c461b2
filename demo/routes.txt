# Meters east, meters north and a name. A strip keeps its true heights at any tolerance.
route Windy Pass
strip 2000 9700 Lake
9000 11000 The forks
18000 9000 Summit
28000 7000 Mine
