#!/bin/sh
# Takes letters through the built program, $PROGRAM, on a real disk. It runs in an empty folder.
set -eu

mailroom() { "$PROGRAM" office "$@"; }

expect_equal() {
  [ "$1" = "$2" ] || { echo "expected '$2', but got '$1'"; exit 1; }
}

# Runs a command that has to fail with exit code 1 and this message.
expect_refusal() {
  message=$1
  shift
  code=0
  "$@" 2> err || code=$?
  expect_equal "$code" 1
  grep -qF -- "$message" err || { echo "expected '$message', but got: $(cat err)"; exit 1; }
}

# These two zones are 25 hours apart, so they never share a date.
east=EAST-14 west=WEST+11
cat > rules.txt <<END
person ann bob carl
department sales: ann bob
forward carl $(TZ=$east date +%F)..: ann
END
mailroom rules rules.txt > /dev/null
expect_equal "$(TZ=$east "$PROGRAM" office route carl)" 'carl (away) > ann'
expect_equal "$(TZ=$west "$PROGRAM" office route carl)" 'carl'

# The copies are one read-only file, which isn't the scanner's.
head -c 20000000 /dev/urandom > 'big scan.pdf'
id=$(mailroom post 'big scan.pdf' sales ann)
expect_equal "$(mailroom deliver)" "$id delivered to 2 desks"
cmp 'big scan.pdf' "office/desks/ann/$id-big scan.pdf"
expect_equal "$(stat -c '%h %a' "office/desks/bob/$id-big scan.pdf")" '2 444'

# A name may be as long as Linux allows, and needn't be UTF-8.
odd=$(printf '%0240d\377\n.pdf' 0)
echo odd > "$odd"
id=$(mailroom post "$odd" bob)
mailroom deliver > /dev/null
expect_equal "$(cat office/desks/bob/"$id"-*.pdf)" odd

# Only a whole, ordinary file is a scan.
exec 3> unfinished.pdf
expect_refusal 'still open for writing' mailroom post unfinished.pdf ann
ln -s unfinished.pdf latest.pdf
expect_refusal 'still open for writing' mailroom post latest.pdf ann
exec 3>&-
mkfifo pipe
expect_refusal 'pipe' mailroom post pipe ann
expect_equal "$(ls office/spool)" ''

# Linux can't say whether standard input is still open. This scanner pauses a second after each page.
echo page > half.txt
until [ -e answered ]; do sleep 1; echo page; done >> half.txt &
(
  trap 'touch answered' EXIT
  expect_refusal 'it has changed since it was read' mailroom post /dev/stdin ann < half.txt
)
wait
expect_equal "$(find office/spool office/drafts -mindepth 1)" ''

# A finished scan may be named through a link, or be given as standard input.
echo finished > unfinished.pdf
mailroom post latest.pdf ann > /dev/null
mailroom post /dev/stdin ann < unfinished.pdf > /dev/null

# A child of the scanner may hold the file open for a moment after the scanner has closed it.
exec 3> just-closed.pdf
sleep 0.2 &
exec 3>&-
mailroom post just-closed.pdf ann > /dev/null
wait

# Rules are refused while they're open too. They may come through a pipe, or as an open file.
exec 3>> rules.txt
expect_refusal 'still open for writing' mailroom rules rules.txt
exec 3>&-
in_force=$(mailroom rules rules.txt)
expect_equal "$({ head -n 1 rules.txt; sleep 2.5; tail -n +2 rules.txt; } | mailroom rules /dev/stdin)" \
  "$in_force"
cat rules.txt > pipe &
expect_equal "$(mailroom rules pipe)" "$in_force"
wait
ln -s /dev/stdin input
for name in /dev/stdin /dev/fd/3 /proc/self/fd/3 input; do
  expect_equal "$(mailroom rules "$name" < rules.txt 3< rules.txt)" "$in_force"
done
expect_refusal 'has no person' mailroom rules /dev/null

# A watcher stops once its office has been restored from a copy.
"$PROGRAM" live rules rules.txt > /dev/null
"$PROGRAM" live post just-closed.pdf ann > /dev/null
(
  timeout 60 sh -c 'until [ -n "$(ls live/delivered)" ]; do sleep 0.1; done'
  mv live old
  cp -a old live
) &
expect_refusal 'was moved or replaced' timeout 60 "$PROGRAM" live deliver --watch
wait

# Even with no umask, other users can't get into a folder that holds mail or rules.
(
  umask 0
  "$PROGRAM" open rules rules.txt
  "$PROGRAM" open post just-closed.pdf ann
  "$PROGRAM" open post just-closed.pdf bob nobody
  "$PROGRAM" open deliver
  "$PROGRAM" open post just-closed.pdf bob
) > /dev/null
expect_equal "$(find open -mindepth 1 -type d -perm /o=rwx)" open/desks
expect_equal "$(stat -c '%a' open open/desks | uniq)" 775
expect_equal "$(stat -c '%a' open/desks/ann open/desks/bob | uniq)" 770

# Nor can they swap a folder that's made above an office.
(umask 0; "$PROGRAM" a/b/office rules rules.txt > /dev/null)
expect_equal "$(stat -c '%a' a a/b a/b/office | uniq)" 775
