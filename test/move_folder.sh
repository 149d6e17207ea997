#!/bin/sh
# Runs the built folder example on a real disk, with a page of 8 MB that's changed while it's being
# moved, and with a stray file that's larger than memory.
set -eu

work=$(mktemp -d)
run=
trap '[ -z "$run" ] || kill -KILL "$run"; rm -rf "$work"' EXIT
stet build demo/main.stet -o "$work/rolz"
stet build examples/move_folder.stet -o "$work/move_folder"
cd "$work"

fail() { echo "$1" >&2; cat errors >&2; exit 1; }

mkdir pages samples
printf 123456789 > samples/old
printf abcdefghi > samples/new
seq 2000000 | head -c 8000000 > text
./rolz --sample samples/old < text > large

# Pauses a run that has read `a` and hasn't begun to save it. On a busy machine, that may take more
# than one try.
pause_while_moving() {
  for delay in 0.03 0.01 0.06 0.03 0.1 0.01 0.3 0.03 1 0.03; do
    cp large pages/a
    ./move_folder 2> errors &
    run=$!
    sleep $delay
    kill -STOP $run || true
    sleep 0.1
    bytes_read=$(sed -n 's/^rchar: //p' /proc/$run/io || true)
    if [ "${bytes_read:-0}" -ge "$(wc -c < large)" ] && [ "$(ls -A pages)" = a ] \
      && cmp -s large pages/a; then return; fi
    resume
  done
  fail "no run could be paused in time"
}

resume() {
  kill -CONT $run || true
  wait $run && code=0 || code=$?
  run=
}

expect_named() {
  [ $code = 1 ] && [ "$(cut -d: -f1 errors)" = "pages/$1" ] || fail "$1 wasn't named, in one line"
}

printf 'new edition' | ./rolz --sample samples/old > edition
for change in "mv draft pages/a" "cp draft pages/a"; do
  cp edition draft
  pause_while_moving
  $change
  resume
  cmp -s edition pages/a || fail "the run undid: $change"
  expect_named a
done

pause_while_moving
rm pages/a
resume
[ -z "$(ls -A pages)" ] || fail "a removed page came back"

cp large pages/z
truncate -s 100G pages/stray
./move_folder 2> errors && code=0 || code=$?
expect_named stray
./rolz --sample samples/new < text | cmp -s - pages/z || fail "z wasn't moved"
