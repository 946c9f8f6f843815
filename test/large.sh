#!/bin/sh
# Sends one letter to more people than ext4 allows links to a file, through the built program.
set -eu

people=66000
{
  seq -f 'person p%g' "$people"
  seq "$people" | awk '{ teams[$1 % 1000] = teams[$1 % 1000] " p" $1 }
    END { for (n in teams) print "group team" n ":" teams[n] }'
  echo "group everyone: $(seq -f 'team%g' -s ' ' 0 999)"
} > rules.txt

umask 077
echo 'The office is closed on Friday.' > memo.txt
"$PROGRAM" office rules rules.txt > /dev/null
id=$("$PROGRAM" office post memo.txt everyone p1)
test "$("$PROGRAM" office deliver)" = "$id delivered to 66,000 desks"
test "$(find office/desks -type f -perm 444 -size "$(wc -c < memo.txt)c" | wc -l)" = "$people"
test "$(grep -c '^  to ' "office/delivered/$id/receipt.txt")" = "$people"

# A personal letter reaches them all too, though each is away, and p1 by 100,800 forwards that
# adjoin. Those are written latest first.
{
  seq -f 'forward p%g 2000-01-01..2999-12-31: p2' "$people"
  awk 'BEGIN {
    for (year = 3299; year >= 3000; year--) for (month = 12; month >= 1; month--) {
      next_month = month == 12 ? sprintf("%d-01", year + 1) : sprintf("%d-%02d", year, month + 1)
      printf "forward p1 %d-%02d-28..%s-01: p2\n", year, month, next_month
      for (day = 27; day >= 1; day--) printf "forward p1 %d-%02d-%02d: p2\n", year, month, day
    }
  }'
} >> rules.txt

echo 'Your pension has changed.' > pension.txt
"$PROGRAM" office rules rules.txt > /dev/null
id=$("$PROGRAM" office post pension.txt everyone p1 --personal)
test "$("$PROGRAM" office deliver)" = "$id delivered to 66,000 desks"
receipt=office/delivered/$id/receipt.txt
grep -qxF '  to p1: p1 (back on 3300-01-02)' "$receipt"
test "$(grep -c '(back on 3000-01-01)$' "$receipt")" = $((people - 1))
test "$("$PROGRAM" office post pension.txt everyone p1 --personal 2> /dev/null)" = "$id"

# While no desk can be reached, a letter is held up with all of its copies. It's then corrected, to
# all the teams but one, and is routed afresh. It's personal because everyone is still away.
echo 'The lift is out of order.' > lift.txt
id=$("$PROGRAM" office post lift.txt everyone --personal)
mv office/desks desks
ln -s ../desks office/desks
if "$PROGRAM" office deliver 2> /dev/null; then exit 1; fi
rm office/desks
mv desks office/desks
test "$(ls "office/spool/$id/copies" | wc -l)" = "$people"
test "$("$PROGRAM" office readdress "$id" $(seq -f 'team%g' 1 999))" \
  = "$id is now addressed to $(seq -f 'team%g' -s ', ' 1 999)"
test "$("$PROGRAM" office deliver)" = "$id delivered to 65,934 desks"
test "$(find office/desks -name "$id-*" | wc -l)" = 65934
note=$("$PROGRAM" office post lift.txt everyone 2>&1 > /dev/null)
test "${note#*delivered/, }" = "now addressed to $(seq -f 'team%g' -s ', ' 1 999)"
