# Notes

## Open questions
None.

## Rules that must always hold
1. Nobody gets a letter twice: not through several groups, not from racing deliverers, and not
   after a restart, even if they've already moved or deleted their copy.
2. No posted letter is lost. It reaches every desk that the rules lead to, or it waits in the spool.
3. Nobody gets a letter that the rules don't lead to them.
4. Each trip of a letter follows one version of the rules, as of one day, from start to finish.
5. A loop with no real recipient, or any other dead end, is reported, and the letter returns to the
   mailroom.
6. Every finished letter has a receipt, which shows a true route to each desk that got it.
7. A delivery never replaces a file in a mail folder, and never shows part of a letter there.
8. A scan that may still be open isn't posted within five seconds of its last change.
9. A letter's dead ends are reported, even while a desk holds it up.
10. The mailroom's scan is never removed by a trip that gave nobody a copy.
11. Once a letter is personal, it reaches nobody through a forward: not after a restart, a resend, a
    `readdress` or a change of rules.
12. If `post --personal` succeeds, the letter is personal from then on, whatever else is running.
13. A personal letter for someone who isn't coming back returns to the mailroom, with its scan.
14. Once `readdress` has succeeded, no copy goes out by the old addresses, whatever else is running.
15. A `readdress` that's refused leaves the letter as it was.
16. No deliverer, post or resend hangs on a `readdress`.
17. A new office's mail is closed to other groups, wherever the office is made.
18. A resend that leaves the letter in `returned/` never changes its addresses.
19. Once `readdress --personal` has succeeded, the letter is personal, whatever else is running.

## Other rules
- Every folder that the program makes, including those above the office, is 775 at most, whatever the
  umask. The exception is below a default ACL, where Linux ignores the umask: the folders that are
  made down to a new office get what that ACL allows.
- An office is new until it has `rules/current`. Any of its rules, drafts, trays and desks that are
  there by then are closed too. Run as root, `rules` takes those and the office's own folder from any
  other owner.
- Any other folder that's there already keeps its mode, except that a new office's own folder becomes
  sticky if all may write to it.
- The mailroom user's group may read the desks, as far as the umask allows, so that the mailroom can
  still deliver to a desk that's been given to its owner.
- A letter's rules and day are fixed when a deliverer saves its plan, and not when it's posted.
- A resend is a new trip, under the rules of that moment. One that fails may still have marked the
  letter as personal, and have left addresses in its letter.json, which count for nothing there.
- `readdress` drops a saved plan that has given nobody a copy, and the receipt doesn't show it. If
  that plan was personal, the letter stays so. Once the plan has given anyone a copy, it refuses.
- `readdress` changes only the coming trip of a resent letter. Its earlier trips stay on the receipt,
  and those who had a copy then don't get another.
- `readdress` waits for whoever holds the letter, and then goes by what they left. If it's killed or
  the disk fails, the letter has either its old addresses or the new ones, and it's safe to repeat.
- A letter that's partly unresolvable goes to everyone who can be reached, and also returns.
- The same scan, under the same file name and to the same addresses, is one letter, for as long as
  its folder is kept in `delivered/` or `returned/`. Any difference makes another letter, except
  for `--personal`. The addresses that count are those that it was posted to, and not any that
  `readdress` or `resend` gave it.
- A repeated post adds `, now addressed to …` to its refusal of a late `--personal` too. It adds
  nothing if it can't read the letter's record.
- A letter counts as routed once a plan of it has been saved, even if a desk holds that trip up, it
  reached nobody, or the letter has been resent since. `post --personal` then refuses it, unless
  it's personal already. A plan that `readdress` has dropped doesn't count.
- Only the rules that a letter is routed by can make it personal, and not those in force when it's
  posted or resent.
- `post --personal` waits for a deliverer or a `readdress` only if that holds a letter that doesn't
  count as routed. It holds up no other post or resend meanwhile.
- `post` refuses a scan that stays open for writing for two seconds, where it can tell, even if it's
  named through a link. It refuses one that's moved or replaced during that wait, and one that
  changes between then and the end of the copy, as while `post` waits its turn behind another.
- Where `post` can't tell, a scan's age goes by its modification time. It waits five seconds at most,
  even for one that's dated in the future, and holds up no other post meanwhile. A scan that's moved
  or replaced in that time counts as changed.
- `rules` refuses a file that's moved or replaced while it waits for it to be closed. Even where it
  can't tell whether a file is open, it refuses one that it sees change as it reads.
- `post` refuses an address that can't be a name. One that's only unknown returns the letter.
- A `post` that fails removes its draft. One that's killed leaves it until the next `post`.
- On a desk, a scan's name keeps its last 230 bytes, and control characters become `_`.
- Rules that define a name twice, or use one that they don't define, are refused whole. Loops and
  empty groups are accepted. Rules with groups but no person are refused as `has no person` too.
- If several forwards of one name cover a day, they all apply to an ordinary letter. The absent
  person keeps no copy.
- For a personal letter, a name that's away with no last day is a dead end, even if that person had
  a copy on an earlier trip, or that group has no members.
- A loop is a dead end only if no desk can be reached from it. An unknown address and a group with
  no members are dead ends too.
- The receipt shows one shortest route to each desk, and is written when the letter is finished.
- A desk that refuses its copy (it's a link, isn't writable or has another file of that name, even
  with the same contents) keeps the letter in the spool, under its saved plan, until it's mended.
  Other desks get theirs meanwhile. It can't be withdrawn in that time.
- A held-up letter's dead ends are printed whether a desk or a failing disk keeps it, as long as its
  plan could be saved or read. A watcher prints them once for each trip that's held up, and again
  with the summary when it finishes the letter.
- `deliver` passes over a letter that another deliverer or `readdress` holds, or that `post` is just
  marking as personal. With `--watch` it tries such letters, and held-up ones, again within five
  seconds, and reports each trouble once.
- A watcher checks that OFFICE still names its folder before each pass over the spool, so one that's
  busy finishes that pass first. A deleted office counts as moved.
- Once a scan has as many hard links as the disk allows, further desks share a second copy of it.
