#!/bin/sh
# Saves over two old sheets on a drive that only says it's full at a sync.
set -eu

if ! strace -o trace -e inject=fsync:error=ENOSPC true 2> err; then
  echo "strace can't run here" > "$SKIP_FILE"
  exit 0
fi

echo 'Monday, Tuesday, Wednesday, Thursday, Friday, Saturday, Sunday' > days
"$PROGRAM" days --out old --seed 1 > out

# Makes one sync of the second save fail, and sets `code` to the exit code.
save_with_failing_sync() {
  rm -rf sheets
  cp -R old sheets
  code=0
  strace -f -y -o trace -e trace=fsync -e "inject=fsync:error=ENOSPC:when=$1" \
    "$PROGRAM" days --out sheets --seed 2 > out 2> err || code=$?
}

expect_old_sheets() {
  [ "$code" = 3 ] || { echo "sync $1 failed, but the exit code was $code"; exit 1; }
  grep -q 'the disk is full' err || { echo "sync $1 failed, but it said: $(cat err)"; exit 1; }
  diff -rq old sheets || { echo "sync $1 failed, and the old sheets changed"; exit 1; }
}

# A save syncs the folder's parent (1), the new key (2), the folder (3), the new puzzle (4) and the
# folder again (5), and only then removes the old key. Syncs 3 and 5 make the new sheets' temporary
# names last, so they're part of writing those sheets, and have to keep the old ones too. The loop
# below can't tell them from the folder's later syncs, so they go by number.
key_name_sync=3
puzzle_name_sync=5
for number in $key_name_sync $puzzle_name_sync; do
  save_with_failing_sync $number
  expect_old_sheets $number
done

# Each sync fails in turn. Only one of the folder may cost the old sheets.
number=1
sheet_syncs=0
while save_with_failing_sync $number; grep INJECTED trace > failed; do
  if grep -qF .svg failed; then
    expect_old_sheets $number
    sheet_syncs=$((sheet_syncs + 1))
  fi
  number=$((number + 1))
done

[ "$code" = 0 ] || { echo "no sync failed, but the exit code was $code"; exit 1; }
[ "$sheet_syncs" -ge 2 ] || { echo "only $sheet_syncs sheets were synced"; exit 1; }
