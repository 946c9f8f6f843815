# Reviews

## 2027-01-09, of c3db4d5
**No bug found.**

### What was tried, on the built program
- Two kinds of signal and three disk errors, at each file call of `post`, `post --personal`,
  `deliver`, `readdress` and `resend` (6,260 runs), with recipients deleting their mail before the
  next run. Each letter reached the right desks once, and got a receipt.
- Four clerks posting, marking, correcting and resending 4,262 letters, against three watchers that
  were killed at random, while the rules changed. Every receipt matched the desks and the last
  correction, and no personal letter was forwarded.
- Odd names for scans, people, ids and the office; links; stray files in the spool; desks that are
  files, links, pipes or another user's; time zones; the year 9999; low limits on files.
- 3,000 posts, 200 at a time (11 s). A letter to 65,000 desks that returns, is corrected and goes to
  1,000 more (5 s). 33,000 loops in one letter (0.1 s). README.md's examples.
- Not tried: real power cuts, and running as anyone but root.

### For the owner to decide
Each was seen. None is counted as a bug, since it's documented, or takes a change made by hand.

1. **Half a scan can be delivered with no warning.** Only the first page was posted, with exit 0,
   from a scanner that closes the file between pages. So it was through `/dev/stdin`, from one that
   pauses for 7 s, and from one whose clock is a minute behind. README.md warns of the last two.
2. **Confidential mail can reach a stand-in.** With `confidential carl`, `role treasurer: carl` and
   Carl forwarding to Dora, a letter to `treasurer` goes to Dora. So does one that's posted to a
   confidential `hr`, and corrected to someone who forwards to her before any deliverer has seen it.
   Corrected after it was routed and held up, that letter would stay personal.
3. **The spool is trusted.** Post to `ann` while her desk is blocked, run `deliver`, delete
   `spool/ID/copies/ann`, mend the desk and run `deliver`. It prints `delivered to 1 desk`, writes
   that on the receipt and removes the scan, though nobody has the letter. A scan that's cut short
   in the spool is delivered as it is.
4. **After a correction, `post` goes by the old addresses.** Post a bill to `sales`, `readdress` it
   to `dora`, and post it to `dora`: she gets it twice. Post it to `sales` again because they need it
   after all: that exits with 0 and says it's in `delivered/`, and sales never get it.
5. **A misaddressed letter can't be stopped once one desk has it.** With Bob's desk blocked, a letter
   to `sales` reaches Ann. `readdress` and `resend` both refuse it, and Bob gets it once his desk is
   mended. This is the open question in NOTES.md.
6. **A watcher doesn't notice that its office was replaced.** After `mv office old; cp -a old office`,
   as in a restore, it keeps running and says nothing, while new letters wait. If the office is
   deleted instead, it exits with 1.
7. **Clearing out `delivered/` lets a repeated post deliver again.** Bob, who had deleted his copy,
   got a second. Ann had kept hers, which then held the letter up in the spool.
8. **`rules` takes a file that's still being written.** One that was open, and lacked its last line
   `confidential ann`, was put in force, and Ann's letter was forwarded. An empty one is taken too.
9. **Below a default ACL that lets everyone write,** `rules` on `a/office` makes both folders 777,
   so anyone could swap `desks/`. README.md warns of this.

Also seen: `post /dev/fd/3 ann 3< bill.txt` says `access is denied`, though `/dev/stdin` works.
