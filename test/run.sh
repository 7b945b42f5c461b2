#!/bin/sh
# Tests the output and exit codes of the built program, $PROGRAM. It runs in an empty folder.
set -eu

# Runs a command, saves what it prints in the files out and err, and checks its exit code.
expect_exit() {
  expected_code=$1
  shift
  code=0
  "$@" > out 2> err || code=$?
  if [ "$code" != "$expected_code" ]; then
    echo "$*: expected exit code $expected_code, but got $code: $(cat err)"
    exit 1
  fi
}

expect_text() {
  grep -qF -- "$2" "$1" || { echo "expected '$2' in $1, but got: $(cat "$1")"; exit 1; }
}

# One cell, which is 10 km wide and 100 m high.
printf 'ETL1\0\0\20\47\0\0\0\0\0\0\0\0\1\0\1\0\144\0\203\173\152\7' > tile
printf 'route Hop\n4000 5000 A\n6000 5000 B\n' > routes

expect_exit 1 "$PROGRAM" tile --routes routes --budget 37 --out chart
expect_text err 'need 38 bytes'
test ! -e chart

expect_exit 0 "$PROGRAM" tile --routes routes --budget 38 --out chart
expect_text out 'Highest: 329 ft.'
test "$(wc -c < chart)" -eq 38

ln -s tile link
expect_exit 2 "$PROGRAM" tile --routes routes --budget 38 --out link
expect_text err "an input can't also be the output"

# Standard output goes to the file out, and the chart mustn't share that with the profiles.
for name in /dev/stdout /dev/fd/1 out; do
  expect_exit 2 "$PROGRAM" tile --routes routes --budget 38 --out "$name"
  expect_text err "the profiles are printed there"
  test ! -s out
done

# A link is judged by the file that it leads to.
cp tile spare
ln -s spare to-spare
expect_exit 2 "$PROGRAM" tile --routes routes --budget 38 --out to-spare
expect_text err "to-spare: it isn't a chart, so it wasn't replaced"
test ! -s out
cmp tile spare

printf CUT1 > damaged
ln -s damaged to-damaged
ln -s missing to-missing
for name in damaged missing; do
  expect_exit 0 "$PROGRAM" tile --routes routes --budget 38 --out "to-$name"
  cmp chart "$name"
done

# A file that's named by a descriptor can't be replaced whole, so it's refused.
own_name="give the file's own name as the output"
printf 'CUT1, from an earlier run with a larger budget\n' > earlier

cp earlier c.cut
expect_exit 2 sh -c '"$PROGRAM" tile -r routes -b 38 -o /dev/stderr 2>>c.cut'
test ! -s out
{ cat earlier; echo "terrain-cut: /dev/stderr: $own_name"; } | cmp - c.cut

cp earlier c.cut
expect_exit 2 sh -c '"$PROGRAM" tile -r routes -b 38 -o /dev/fd/2 2<>c.cut'
test ! -s out
echo "terrain-cut: /dev/fd/2: $own_name" | cmp - c.cut

# No file may grow here, so what's printed goes to a pipe.
cp earlier c.cut
said=$(ulimit -f 0; "$PROGRAM" tile -r routes -b 38 -o /dev/fd/3 3>>c.cut 2>&1 || echo "exit $?")
cmp earlier c.cut
test "$said" = "terrain-cut: /dev/fd/3: $own_name
exit 2"

# Any other reason to refuse it comes first.
expect_exit 2 "$PROGRAM" tile -r routes -b 38 -o /dev/fd/3 3>>spare
expect_text err "/dev/fd/3: it isn't a chart"
expect_exit 3 "$PROGRAM" tile -r routes -b 38 -o /proc/self/fd/3 3>>c.cut
expect_exit 3 "$PROGRAM" tile -r routes -b 38 -o /dev/fd/9 9>&-
expect_text err "/dev/fd/9: no such file or folder"
expect_exit 3 "$PROGRAM" tile -r routes -b 38 -o /dev/null/
expect_text err "/dev/null/: it's a folder"
expect_exit 3 "$PROGRAM" tile -r routes -b 38 -o /dev/null/x
expect_text err "/dev/null/x: it isn't a folder"

# A budget that's too small comes before a name that can't be created.
for name in /dev/fd/9 /dev/null/x; do
  expect_exit 1 "$PROGRAM" tile -r routes -b 37 -o "$name" 9>&-
done

# What isn't a regular file isn't read.
"$PROGRAM" tile --routes routes --budget 38 --out /dev/stderr 2>&1 >out | cmp - chart
expect_exit 0 "$PROGRAM" tile --routes routes --budget 38 --out /dev/null
mkfifo pipe
mkdir folder
for name in pipe folder; do
  expect_exit 3 "$PROGRAM" tile --routes routes --budget 38 --out "$name"
  expect_exit 1 "$PROGRAM" tile --routes routes --budget 37 --out "$name"
done

ln -s loop loop
expect_exit 3 "$PROGRAM" tile --routes routes --budget 38 --out loop

expect_exit 0 "$PROGRAM" --help
expect_text out usage
for word in '--tolerance FEET' --fit strip '--hide-below FEET'; do expect_text out "$word"; done
