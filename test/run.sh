#!/bin/sh
# Tests the output and exit codes of the built program, $PROGRAM. It runs in an empty folder.
set -eu
example=$(dirname "$0")/../example

# Runs a command, saves what it prints in the files out and err, and checks its exit code.
expect_exit() {
  expected_code=$1
  shift
  code=0
  "$@" > out 2> err || code=$?
  if [ "$code" != "$expected_code" ]; then
    echo "$*: expected exit code $expected_code, but got $code: $(cat out err)"
    exit 1
  fi
}

expect_text() {
  grep -qF -- "$2" "$1" || { echo "expected '$2' in $1, but got: $(cat "$1")"; exit 1; }
}

expect_lines() {
  [ "$(grep -cF -- "$2" "$1")" = "$3" ] || { echo "expected '$2' $3 times in: $(cat "$1")"; exit 1; }
}

fill_example() { "$PROGRAM" fill "$example/grid.txt" "$example/words.txt" "$@"; }

# Writes a solver whose body is a shell script.
solver() {
  printf '#!/bin/sh\n%s\n' "$2" > "$1"
  chmod +x "$1"
}

expect_exit 0 fill_example
expect_text out 'across 1 1 משפחה'
expect_text out 'Found 3 fills.'

# Saved fills are printed as they were, with no solver that works, and from a pipe too.
cp out saved
expect_exit 0 fill_example --from saved --solver ./missing
cmp out saved
cat saved | expect_exit 0 fill_example --from /dev/stdin --solver ./missing
cmp out saved
: > blank
expect_exit 0 fill_example --from saved --from blank --solver ./missing
cmp out saved
expect_exit 2 fill_example --from nowhere
expect_text err 'nowhere: no such file or folder'

expect_exit 0 fill_example --solver "$example/solver.py"
expect_text out 'Found 3 fills.'

# With scores, a solver that knows nothing of them comes to the same scores as the built-in one.
awk '{ print $0 ";" 10 + NR * 37 % 91 }' "$example/words.txt" > scored
expect_exit 0 "$PROGRAM" fill "$example/grid.txt" scored --fills 1
expect_text out 'Each is the best possible.'
expect_text err 'best fill so far: lowest'
best=$(head -n 1 out)
expect_exit 0 "$PROGRAM" fill "$example/grid.txt" scored --fills 1 --solver "$example/solver.py"
expect_text out "$best"
[ "$(tail -n 1 out)" = 'Each is the best possible.' ] || { echo "it ended with: $(tail -n 1 out)"; exit 1; }

# Only one listed word of five letters begins with tet, and this grid needs two.
printf '.....\n.###.\n.###.\n.###.\n.###.\nacross 1 1 טאאאט\n' > grid
expect_exit 1 "$PROGRAM" fill grid "$example/words.txt" --solver "$example/solver.py"
expect_text out "This corner can't be filled"

# This one would say "none" if it were asked to stop, and it starts a process of its own.
solver slow 'trap "echo none; exit" TERM; sleep 60 & echo $! >> helpers; wait'
expect_exit 3 fill_example --solver ./slow --jobs 2 --piece-time 200ms --time 2s
expect_text out 'Time ran out'
for helper in $(cat helpers); do
  if kill -0 "$helper" 2> /dev/null; then echo "process $helper was left running"; exit 1; fi
done

# This one says "none" when its engine ends without a fill. `timeout` gives the part that says so a
# process group of its own, so it's killed a moment after the engine.
solver adapter 'sleep 60 | timeout 60 sh -c "read -r fill && echo \$fill || echo none"'
printf '..\n' > grid
printf 'אב\n' > words
expect_exit 3 "$PROGRAM" fill grid words --solver ./adapter --jobs 4 --piece-time 50ms --time 2s
expect_text out 'Time ran out'

# An adapter whose engine isn't installed says "none" to everything.
solver broken 'no-such-engine | grep fill || echo none'
expect_exit 0 fill_example --solver ./broken
expect_text out 'Found 1 fill. Every solver failed'
expect_text err 'broken ruled out a fill'
for _ in $(seq 20); do
  expect_exit 0 fill_example --solver ./broken --solver built-in
  [ "$(tail -n 1 out)" = 'Found 3 fills.' ] || { echo "it ended with: $(tail -n 1 out)"; exit 1; }
done

solver crash 'kill -9 $$'
expect_exit 0 fill_example --solver ./crash --solver ./missing --solver built-in --jobs 3
expect_text out 'Found 3 fills.'
expect_exit 3 fill_example --solver ./crash --solver ./missing
expect_text out 'Every solver failed'
expect_text err "wasn't found"
expect_text err 'was killed by signal 9'

# A crash is forgiven twice, and a missing solver isn't tried again.
expect_exit 3 fill_example --solver ./crash --solver ./missing --jobs 1
expect_lines err 'was killed by signal 9' 3
expect_lines err "wasn't found" 1

# A grid whose only solver is missing is undecided, and no corner is blamed.
printf '..\n' > grid
printf 'אב\nאם\n' > words
expect_exit 3 "$PROGRAM" fill grid words --solver ./missing --jobs 1
echo 'Found 0 fills. Every solver failed with 1 piece still open, so the grid may have a fill.' | cmp - out
expect_text err "wasn't found"

# The first job stays on after its fill. The second waits until that one is gone, and then says so.
printf '..\n' > grid
printf 'אב\nאג\n' > words
solver lingering '
if [ ! -e pid ]; then echo $$ > pid; echo "fill אב"; exec sleep 60; fi
while kill -0 "$(cat pid)" 2> /dev/null; do sleep 0.05; done
echo "the first has gone" >&2
echo "fill אג"'
expect_exit 0 "$PROGRAM" fill grid words --solver ./lingering --jobs 1 --fills 2 --time 9s
expect_text out 'Found 2 fills.'
expect_text err 'the first has gone'

expect_exit 2 "$PROGRAM" fill missing missing
expect_text err 'no such file or folder'
