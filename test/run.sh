#!/bin/sh
# Tries the built program, $PROGRAM, on real files. It runs in an empty folder.
set -eu

# Runs a command, saves what it prints in the files out and err, and checks its exit code.
expect_exit() {
  expected_code=$1
  shift
  code=0
  "$@" > out 2> err || code=$?
  if [ "$code" != "$expected_code" ]; then
    echo "$*: expected exit code $expected_code, but got $code: $(cat err)"
    exit 1
  fi
}

echo '{"time": "unix", "interval_seconds": 600, "sensors": [{"name": "air", "places": 2}]}' > air.json
printf '1800000000,1.25\n1800000600,1.31800001200,1.45\n' > damaged
printf '1800000000,1.25\n1800000600,NA\n1800001200,1.45\n' > repaired

echo "the gaps are listed"
expect_exit 0 "$PROGRAM" gaps air.json damaged
echo 'air: 1 missing between 2027-01-15T08:00:00 and 2027-01-15T08:20:00' | diff - out

echo "a log that's open for writing is left alone"
cp damaged log
exec 3>> log
expect_exit 1 "$PROGRAM" repair air.json log 3>&-
exec 3>&-
grep -q 'another program is writing' err
cmp damaged log

echo "a link, a pipe and a folder are refused"
ln -s log link
mkfifo pipe
mkdir folder
for name in link pipe folder; do expect_exit 1 "$PROGRAM" repair air.json $name; done
cmp damaged log

echo "the log keeps its mode and owner, and the files beside it get them too"
chmod 640 log
if [ "$(id -u)" = 0 ]; then chown 1234:1234 log; fi
permissions=$(stat -c '%a %u %g' log)
expect_exit 0 "$PROGRAM" repair air.json "$PWD/log"
cmp repaired log
for name in log log.removed log.verified; do [ "$(stat -c '%a %u %g' $name)" = "$permissions" ]; done

echo "a second repair touches nothing"
stat -c '%n %i %s %y' log* > before
expect_exit 0 "$PROGRAM" repair air.json log
stat -c '%n %i %s %y' log* | diff before -

echo "repairs that start together keep each fragment once"
cp damaged raced
pids=
for _ in 1 2 3 4 5 6; do
  "$PROGRAM" repair air.json raced > /dev/null &
  pids="$pids $!"
done
for pid in $pids; do wait "$pid"; done
cmp repaired raced
cmp log.removed raced.removed

echo "a pipe or a folder in place of the checkpoint doesn't keep the logger from starting"
for make in mkfifo mkdir; do
  cp damaged $make
  $make $make.verified
  expect_exit 0 timeout 20 "$PROGRAM" repair air.json $make --dry-run
  expect_exit 0 timeout 20 "$PROGRAM" repair air.json $make
  grep -q 'examining the whole log' err
  cmp repaired $make
  [ ! -e $make.verified.mend-draft ]
done
[ -f mkfifo.verified ]

echo "a pipe in place of the side file is refused"
cp damaged piped
mkfifo piped.removed
expect_exit 1 timeout 20 "$PROGRAM" repair air.json piped
cmp damaged piped
[ "$(echo piped*)" = "piped piped.removed" ]

echo "a report that can't be written doesn't keep the logger from starting, or lose a gap"
cp damaged unheard
"$PROGRAM" repair air.json unheard > /dev/full 2> err
grep -q 'the report was lost' err
cmp repaired unheard
expect_exit 0 "$PROGRAM" repair air.json unheard
grep -q '1 missing between' out

echo "a line is dismissed while the logger runs, but only restored once it has stopped"
printf '1800000000,1.25\n1800000600,nan\n1800001200,1.45\n\377\n' > written
cp written aside
chmod 640 aside
if [ "$(id -u)" = 0 ]; then chown 1234:1234 aside; fi
expect_exit 0 "$PROGRAM" repair air.json aside --force
echo 1800000600,NA > typed
exec 3>> aside
expect_exit 0 "$PROGRAM" dismiss aside 2 3>&-
expect_exit 0 "$PROGRAM" pending air.json aside 3>&-
expect_exit 1 "$PROGRAM" restore air.json aside 1 < typed 3>&-
exec 3>&-
grep -q 'another program is writing' err

echo "a repair doesn't wait for a person to type"
mkfifo keyboard
"$PROGRAM" restore air.json aside 1 < keyboard > /dev/full 2> restore_err &
restoring=$!
exec 3> keyboard
sleep 0.2
expect_exit 0 timeout 20 "$PROGRAM" repair air.json aside 3>&-
cat typed >&3
exec 3>&-

echo "a restore that can't say so is still done, and keeps the mode and owner"
wait "$restoring"
grep -q 'the report was lost' restore_err
cmp repaired aside
for name in aside aside.removed; do [ "$(stat -c '%a %u %g' $name)" = "$permissions" ]; done
expect_exit 0 "$PROGRAM" original aside
cmp written out

echo "a pipe or a link in place of the side file stops neither gaps nor a sound log's repair"
cp repaired piped
cp repaired linked
ln -s aside.removed linked.removed
for name in piped linked; do
  expect_exit 0 timeout 20 "$PROGRAM" repair air.json $name
  expect_exit 0 timeout 20 "$PROGRAM" gaps air.json $name
  grep -q 'lines may be waiting' err
  expect_exit 1 timeout 20 "$PROGRAM" pending air.json $name
done

echo "what a crash left of another log is kept, whatever the log's path and whatever is in the way"
mkdir rotated
ln -s rotated via
ln -s /nowhere rotated/log.kept-1.draft
number=1
for path in rotated/log "$PWD/rotated/log" via/log rotated/../via/log; do
  number=$((number + 1))
  cp repaired rotated/log.mend-draft
  cp log.removed rotated/log.removed.mend-next
  expect_exit 0 "$PROGRAM" repair air.json "$path"
  grep -q "log.kept-$number.draft" err
  cmp repaired rotated/log.kept-$number.draft
  cmp log.removed rotated/log.kept-$number.entries
done
