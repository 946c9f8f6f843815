# Notes

## Open questions
None.

## Rules that must always hold
1. Nobody gets a letter twice: not through several groups, not from racing deliverers, and not
   after a restart, even if they've already moved or deleted their copy.
2. No posted letter is lost. It reaches every desk that the rules lead to, or it waits in the spool.
   A trip that gave nobody a copy never removes the mailroom's scan.
3. Nobody gets a letter that the rules don't lead to them.
4. Each trip of a letter follows one version of the rules, as of one day, from start to finish.
5. Every dead end is reported, even while a desk holds the letter up, and the letter returns to the
   mailroom with its scan. That includes a loop with no real recipient, and a personal letter for
   someone who isn't coming back.
6. Every finished letter has a receipt, which shows a true route to each desk that got it.
7. A delivery never replaces a file in a mail folder, and never shows part of a letter there.
8. A scan that may still be open isn't posted within five seconds of its last change.
9. A letter is personal once `post --personal` or `readdress --personal` has succeeded, whatever else
   is running. Once it's personal, it reaches nobody through a forward: not after a restart, a
   resend, a `readdress` or a change of rules.
10. Once `readdress` has succeeded, no copy goes out by the old addresses, whatever else is running.
    One that's refused leaves the letter as it was.
11. No deliverer, post or resend hangs on a `readdress`.
12. A resend that leaves the letter in `returned/` never changes its addresses.
13. A new office's mail is closed to other groups, wherever the office is made.

## Other rules
**The office**
- An office is new until it has `rules/current`. Any of its rules, drafts, trays and desks that are
  there by then are closed too. Run as root, `rules` takes those and the office's own folder from any
  other owner.
- Any other folder that's there already keeps its mode, except that a new office's own folder becomes
  sticky if all may write to it.
- Below a default ACL, Linux ignores the umask. If `rules` has to make folders above a new office
  there, all those down to the office get what that ACL allows, even beyond 775.
- The mailroom user's group may read the desks, as far as the umask allows, so that the mailroom can
  still deliver to a desk that's been given to its owner.

**Rules and routes**
- Rules that define a name twice, or use one that they don't define, are refused whole. Loops and
  empty groups are accepted. Rules with groups but no person are refused as `has no person` too.
- `rules` refuses a file that's moved or replaced while it waits for it to be closed. Even where it
  can't tell whether a file is open, it refuses one that it sees change as it reads.
- A trip's rules and day are fixed when a deliverer saves its plan, and not when the letter is posted
  or resent. Only those rules can make it personal.
- A loop is a dead end only if no desk can be reached from it. For a personal letter, a name that's
  away with no last day is a dead end, even if that person had a copy on an earlier trip, or that
  group has no members.

**Posting**
- `post` refuses an address that can't be a name. One that's only unknown returns the letter.
- `post` refuses a scan that stays open for writing for two seconds, where it can tell, even if it's
  named through a link. Where it can't, a scan's age goes by its modification time. It then waits five
  seconds at most, even for one that's dated in the future, and holds up no other post meanwhile.
- `post` refuses a scan that's moved or replaced during either wait, and one that changes between then
  and the end of the copy, as while `post` waits its turn behind another.
- A `post` that fails removes its draft. One that's killed leaves it until the next `post`.
- A repeated post adds `, now addressed to …` to its refusal of a late `--personal` too. It adds
  nothing if it can't read the letter's record.
- For `post --personal`, a letter counts as routed once a plan of it has been saved, even if a desk
  holds that trip up, it reached nobody, or the letter has been resent since. A plan that `readdress`
  has dropped doesn't count.
- `post --personal` waits for a deliverer or a `readdress` only if that holds a letter that doesn't
  count as routed. It holds up no other post or resend meanwhile.

**Correcting and resending**
- `readdress` waits for whoever holds the letter, and then goes by what they left. If it's killed or
  the disk fails, the letter has either its old addresses or the new ones, and it's safe to repeat.
- A resend that fails may still have marked the letter as personal, and have left addresses in its
  letter.json, which count for nothing there.

**Delivering**
- On a desk, a scan's name keeps its last 230 bytes, and control characters become `_`.
- Once a scan has as many hard links as the disk allows, further desks share a second copy of it.
- A desk that refuses its copy (it's a link, isn't writable or has another file of that name, even
  with the same contents) keeps the letter in the spool, under its saved plan, until it's mended.
  Other desks get theirs meanwhile. It can't be withdrawn in that time.
- A held-up letter's dead ends are printed whether a desk or a failing disk keeps it, as long as its
  plan could be saved or read. A watcher prints them once for each trip that's held up, and again
  with the summary when it finishes the letter.
- `deliver` passes over a letter that another deliverer or `readdress` holds, or that `post` is just
  marking as personal. With `--watch` it tries such letters, and held-up ones, again within five
  seconds, and reports each trouble once.
- A watcher checks that OFFICE still names its folder before each pass over the spool, so one that's
  busy finishes that pass first. A deleted office counts as moved.
