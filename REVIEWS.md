# Reviews

## 2027-01-09, second review, of f4491dd
**Two bugs found.**

### 1. In a shared folder, another group can read everyone's mail
The mailroom's user has the group `root`, and isn't in `staff`. The umask is 022.
```sh
mkdir srv; chgrp staff srv; chmod 2755 srv      # setgid, as shared folders often are
echo 'person ann' > rules.txt; echo 'Pay for January.' > pay.txt
mailroom srv/office rules rules.txt
mailroom srv/office post pay.txt ann --personal
mailroom srv/office deliver
stat -c '%a %G %n' srv/office/spool srv/office/desks/ann srv/office/desks/ann/*
```
**Right answer:** `staff` can't get into Ann's desk or the trays, or else the program refuses.
README.md says that they "are closed to other users, except those in the mailroom user's own group".

**What it did:** every command exited with 0 and gave no warning. The desk and all the trays are
`2750 staff`, and the payslip is 444, so all of `staff` may read it, and every other letter.
- With umask 002 they're `2770 staff`, and so is `rules/`. Then `staff` may also delete mail and
  change the rules.
- A default ACL on the parent that only lets `staff` read (`d:g:staff:r-x`) opens the desk and the
  spool too, even with umask 077. README.md and NOTES.md warn only of the folders down to the office.
- In the setgid case, README.md's `chown ann desks/ann; chmod 770 desks/ann` shuts the mailroom out,
  unless it has root's powers. Ann's next letter stays in the spool, with `access is denied`.

This was seen in the groups, modes and ACLs. Nothing was run as a member of `staff`.

### 2. A `resend` that's canceled or fails still changes where the letter goes
```sh
printf 'person ann eve\nrole treasurer:\n' > rules.txt; echo 'Please pay 100.' > bill.txt
mailroom office rules rules.txt
id=$(mailroom office post bill.txt treasurer)
mailroom office deliver                          # It returns: treasurer has no members.
truncate -s 3G big.tif; mailroom office post big.tif ann & sleep 0.3
timeout -s INT 1 mailroom office resend $id eve  # The wrong name, so Ctrl-C while it waits.
wait; cat office/returned/$id/receipt.txt        # Still here, and "Addressed to treasurer".
sed -i 's/treasurer:/treasurer: ann/' rules.txt; mailroom office rules rules.txt
mailroom office resend $id
mailroom office deliver
```
**Right answer:** Ann gets the bill, and Eve doesn't. The only resend that went through gave no
addresses, and README.md says that a letter gets "new addresses if you give any". The letter's tray
and its receipt both told the clerk that the first resend hadn't happened.

**What it did:** it printed `is back in the spool` and `delivered to 1 desk`, with exit 0. Eve has
the bill, Ann doesn't, and the mailroom's scan is removed. Only the final receipt says `Addressed to
eve`. The same happens with no race, after a `resend $id eve` that exits with 1 and `the disk is
full` (by `strace -e inject=renameat2:error=ENOSPC`).

### What else was tried, on the built program
- 79,509 random commands in 1,500 offices, against a separate model written from README.md and
  NOTES.md. They mixed all the commands but `route`, with blocked desks, deleted mail, and rules with
  odd names, CRLF and comments. Exit codes, desks, trays, kept scans, and the receipts' addresses and
  recipients all matched.
- Real permission checks, as root without the capabilities that skip them: another user's desk in
  eight modes, one that's closed halfway through a letter, and another user's scans.
- A watcher across midnight, with a busy spool folder, and over 10,000 letters (no growth in memory
  or open files). Closed, full and stalled output. Ids that are paths. About 600 time zones.
- A 3 GB scan (5 s), 1,000 letters by rules of 1.1 million lines (4 s), and groups 2,000 deep (1 s).
- Not tried: real power cuts, a really full disk, network disks, and running as another user.

### For the owner to decide
These are besides the nine in the review below.

1. **One blocked desk slows everyone's mail.** With 100 circulars to 10,000 people held up by one
   desk, each retry took 8 s, and a watcher took up to 10 s to deliver a new letter to someone else.
   With 2,000 people it was under 2 s.
2. **With umask 027 or 077, giving someone their desk isn't enough.** The office and `desks/` are
   then 750 or 700, so README.md's `chown` and `chmod` leave them no way to reach it.
3. **A deliverer that's killed can return a letter without printing its dead end.** After SIGTERM,
   40 letters had returned and 39 were in its output. Only `returned/` shows the last.
4. **`readdress` can exit with 101 though it has changed the letter,** if its output is a full disk.
   A script could take that for a refusal.
5. **`post` can make a scanner's own open fail.** One that kept reopening its file with `O_NONBLOCK`
   got `EAGAIN` 183 times during 208 posts of that file.

## 2027-01-09, of c3db4d5
**No bug found.**

### What was tried, on the built program
- Two kinds of signal and three disk errors, at each file call of `post`, `post --personal`,
  `deliver`, `readdress` and `resend` (6,260 runs), with recipients deleting their mail before the
  next run. Each letter reached the right desks once, and got a receipt.
- Four clerks posting, marking, correcting and resending 4,262 letters, against three watchers that
  were killed at random, while the rules changed. Every receipt matched the desks and the last
  correction, and no personal letter was forwarded.
- Odd names for scans, people, ids and the office; links; stray files in the spool; desks that are
  files, links, pipes or another user's; time zones; the year 9999; low limits on files.
- 3,000 posts, 200 at a time (11 s). A letter to 65,000 desks that returns, is corrected and goes to
  1,000 more (5 s). 33,000 loops in one letter (0.1 s). README.md's examples.
- Not tried: real power cuts, and running as anyone but root.

### For the owner to decide
Each was seen. None is counted as a bug, since it's documented, or takes a change made by hand.

1. **Half a scan can be delivered with no warning.** Only the first page was posted, with exit 0,
   from a scanner that closes the file between pages. So it was through `/dev/stdin`, from one that
   pauses for 7 s, and from one whose clock is a minute behind. README.md warns of the last two.
2. **Confidential mail can reach a stand-in.** With `confidential carl`, `role treasurer: carl` and
   Carl forwarding to Dora, a letter to `treasurer` goes to Dora. So does one that's posted to a
   confidential `hr`, and corrected to someone who forwards to her before any deliverer has seen it.
   Corrected after it was routed and held up, that letter would stay personal.
3. **The spool is trusted.** Post to `ann` while her desk is blocked, run `deliver`, delete
   `spool/ID/copies/ann`, mend the desk and run `deliver`. It prints `delivered to 1 desk`, writes
   that on the receipt and removes the scan, though nobody has the letter. A scan that's cut short
   in the spool is delivered as it is.
4. **After a correction, `post` goes by the old addresses.** Post a bill to `sales`, `readdress` it
   to `dora`, and post it to `dora`: she gets it twice. Post it to `sales` again because they need it
   after all: that exits with 0 and says it's in `delivered/`, and sales never get it.
5. **A misaddressed letter can't be stopped once one desk has it.** With Bob's desk blocked, a letter
   to `sales` reaches Ann. `readdress` and `resend` both refuse it, and Bob gets it once his desk is
   mended. This is the open question in NOTES.md.
6. **A watcher doesn't notice that its office was replaced.** After `mv office old; cp -a old office`,
   as in a restore, it keeps running and says nothing, while new letters wait. If the office is
   deleted instead, it exits with 1.
7. **Clearing out `delivered/` lets a repeated post deliver again.** Bob, who had deleted his copy,
   got a second. Ann had kept hers, which then held the letter up in the spool.
8. **`rules` takes a file that's still being written.** One that was open, and lacked its last line
   `confidential ann`, was put in force, and Ann's letter was forwarded. An empty one is taken too.
9. **Below a default ACL that lets everyone write,** `rules` on `a/office` makes both folders 777,
   so anyone could swap `desks/`. README.md warns of this.

Also seen: `post /dev/fd/3 ann 3< bill.txt` says `access is denied`, though `/dev/stdin` works.
