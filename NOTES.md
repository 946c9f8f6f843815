# Notes

## Open questions
- **Should a letter come back when only part of its address is unresolvable?** The spec doesn't
  say. Here everyone who can be reached gets a copy, and the letter also returns to the mailroom,
  so that two absent colleagues neither hold up a whole department nor silently miss their mail.
- **Which version of the rules does a resent letter follow?** Here a resend is a new trip, under
  the rules of that moment, since mending the rules is the usual reason for it.

## Rules that must always hold
1. Nobody gets a letter twice: not through several groups, not from racing deliverers, and not
   after a restart, even if they've already moved or deleted their copy.
2. No posted letter is lost. It reaches every desk that the rules lead to, or it waits in the spool.
3. Nobody gets a letter that the rules don't lead to them.
4. A letter follows one version of the rules, as of one day, from start to finish.
5. A loop with no real recipient, or any other dead end, is reported, and the letter returns to the
   mailroom.
6. Every finished letter has a receipt, which shows a true route to each desk that got it.
7. A delivery never replaces a file in a mail folder, and never shows part of a letter there.
