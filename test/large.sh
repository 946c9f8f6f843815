#!/bin/sh
# Sends one letter to more people than ext4 allows links to a file, through the built program.
set -eu

people=66000
{
  seq -f 'person p%g' "$people"
  seq "$people" | awk '{ teams[$1 % 1000] = teams[$1 % 1000] " p" $1 }
    END { for (n in teams) print "group team" n ":" teams[n] }'
  echo "group everyone: $(seq -f 'team%g' -s ' ' 0 999)"
} > rules.txt

umask 077
echo 'The office is closed on Friday.' > memo.txt
"$PROGRAM" office rules rules.txt > /dev/null
id=$("$PROGRAM" office post memo.txt everyone p1)
test "$("$PROGRAM" office deliver)" = "$id delivered to 66,000 desks"
test "$(find office/desks -type f -perm 444 -size "$(wc -c < memo.txt)c" | wc -l)" = "$people"
test "$(grep -c '^  to ' "office/delivered/$id/receipt.txt")" = "$people"
