# mailroom
This Linux program delivers a company's scanned mail into each person's mail folder, which it calls
their *desk*. A clerk addresses a letter to people, roles or departments, and the program follows
groups and absence forwarding to find who should have it. Each of them gets one copy, even if several
deliveries run at once, or one is killed halfway and people delete their mail before it's resumed.

## Delivering a letter
Build the program with `stet build`, and put tmp/main on your PATH as `mailroom`. Then run the
examples in this section and the next three in order, in one shell and in an empty folder. They print
what's shown, except that each receipt has the day on which you ran it.

It takes three commands. `rules` says who is who, and makes the *office*, which is the folder that
holds all the mail. `post` puts a scan in the office's *spool*, where letters wait, and prints the
letter's id. `deliver` takes each waiting letter to its desks.
```sh
cat > rules.txt <<END
person ann bob carl dora
department sales: ann export
department export: ann bob
role treasurer: carl
forward carl 2000-01-01..2999-12-31: dora   # Carl is away, and Dora covers for him.
END
echo 'Please pay 100.' > bill.txt

mailroom office rules rules.txt
id=$(mailroom office post bill.txt sales treasurer)
mailroom office deliver
ls -1 office/desks/*/*
cat office/delivered/$id/receipt.txt
```
```text
rules a1af637f818a4cf6 are in force
dbf38bdf94bc0d3e2e57 delivered to 3 desks
office/desks/ann/dbf38bdf94bc0d3e2e57-bill.txt
office/desks/bob/dbf38bdf94bc0d3e2e57-bill.txt
office/desks/dora/dbf38bdf94bc0d3e2e57-bill.txt
Receipt for dbf38bdf94bc0d3e2e57-bill.txt

Addressed to sales, treasurer
Routed on 2027-01-09 by rules a1af637f818a4cf6
  to ann: sales > ann
  to bob: sales > export > bob
  to dora: treasurer > carl (away) > dora
Outcome: delivered to 3 desks
```
Ann is in two of those groups, but gets one copy. The receipt shows one shortest route to each desk.
Each run of `deliver` is a *deliverer*. To deliver letters as they arrive, leave a *watcher* running,
with `mailroom office deliver --watch`.

## When a letter returns
A *dead end* is a name from which no desk can be reached, such as an unknown address, a group with no
members or a forwarding loop. A letter that has one still goes to everyone who can be reached, and
also returns to the mailroom with its scan. Here Carl and Dora forward to each other.
```sh
echo 'forward dora 2000-01-01..2999-12-31: carl' >> rules.txt
echo 'Please pay 200.' > bill.txt

mailroom office rules rules.txt
id=$(mailroom office post bill.txt sales treasurer)
mailroom office deliver
```
```text
rules 2f60573f842882be are in force
bdf575bf9aa3f25630e6 delivered to 2 desks, and returned to the mailroom
bdf575bf9aa3f25630e6 dead end: treasurer > carl: loop with no real recipient, among carl, dora
```
Mend the rules, and send the letter on with `resend`. Dora gets it, and Ann and Bob don't get it
again.
```sh
sed -i '/^forward dora/d' rules.txt
mailroom office rules rules.txt
mailroom office resend $id
mailroom office deliver
```
```text
rules a1af637f818a4cf6 are in force
bdf575bf9aa3f25630e6 is back in the spool
bdf575bf9aa3f25630e6 delivered to 1 desk
```

## Personal letters
A personal letter is never forwarded. Dora covers for Carl, but his payslip waits on his own desk.
```sh
echo 'Pay for January.' > pay.txt
id=$(mailroom office post pay.txt treasurer --personal)
mailroom office deliver
cat office/delivered/$id/receipt.txt
```
```text
d610f49581496bc5db72 delivered to 1 desk
Receipt for d610f49581496bc5db72-pay.txt

Addressed personally to treasurer
Routed on 2027-01-09 by rules a1af637f818a4cf6
  to carl: treasurer > carl (back on 3000-01-01)
Outcome: delivered to 1 desk
```
- A letter also becomes personal if the rules that route it list one of its addresses as
  `confidential`. A listed name that's only reached on the way doesn't count. Once it's personal, it
  stays so on every later trip.
- Someone is back on the first later day that none of their forwards covers. A group that'll be back
  passes the letter to its own members. A person or a group with no such day is a dead end, `away
  with no last day`, so the letter returns.
- If you forgot the mark, repeat the post with `--personal`, and with the addresses that you first
  gave. Once the letter has been routed as an ordinary one, that's too late: `post` says so, prints no
  id and exits with 1.

## Correcting an address
While a letter waits in the spool, `readdress` replaces its addresses. The next deliverer routes it
afresh, and its receipt shows only the new ones.
```sh
echo 'Please pay 250.' > bill.txt
id=$(mailroom office post bill.txt bob)
mailroom office readdress $id treasurer
mailroom office deliver
```
```text
9b14e8ab4a9ea4a79100 is now addressed to treasurer
9b14e8ab4a9ea4a79100 delivered to 1 desk
```
- A letter that a blocked desk holds up can be corrected too, until that trip has given someone a
  copy. After that it's too late: `readdress` says so, changes nothing and exits with 1.
- To mark the letter as you correct it, or afterward, use `readdress ID ADDRESS... --personal`. That
  works on a resent or held-up letter too, and marks nothing if it's refused.
- A personal letter stays personal. A resent one keeps its earlier trips on its receipt, and those
  who had it then don't get it again.

## Repeating a post
If you can't tell whether a post went through, repeat it. The same scan, under the same file name and
to the same addresses, is one letter, so `post` prints the same id and says where that letter is. Any
difference makes another letter, except for `--personal`.
- A corrected or resent letter keeps its id. **Only the addresses that it was first posted to make a
  post a repeat,** so posting the scan to its new ones makes a second letter.
- Repeating the first post doesn't bring the old addresses back. Its message then ends with the new
  ones, as in `, now addressed to treasurer`, and so it does after a resend to other addresses.
- To send it to the first addresses after all, give them to `readdress` while it's in the spool, or to
  `resend` if it has returned. Once it's delivered, post the scan under another file name. That's a
  new letter, so anyone at those addresses gets it, even if they had the first.

## Commands
| `mailroom OFFICE …` | What it does |
|-|-|
| `rules FILE` | It checks the rules and puts them in force. The first time, it creates the office. |
| `route ADDRESS... [--on DAY] [--personal]` | It shows where a letter would go, and exits with 1 if there's a dead end. |
| `post SCAN ADDRESS... [--personal]` | It copies a scan into the spool, and prints the letter's id. |
| `readdress ID ADDRESS... [--personal]` | It replaces the addresses of a letter that's waiting in the spool. For a returned one, use `resend`. |
| `deliver [--watch]` | It delivers what's in the spool, and with `--watch` whatever arrives. Run as many as you like, and kill them when you like. |
| `resend ID [ADDRESS...] [--personal]` | It puts a returned letter back in the spool, with new addresses if you give any, and otherwise those of its receipt's last trip. |

A command exits with 1 if it fails, and with 2 for a wrong command line. `deliver` fails if trouble
kept a letter in the spool, but not because one was returned. It prints a held-up letter's dead ends
at once, but the summary and the receipt wait until the letter is finished.

A watcher stops once OFFICE no longer names the folder that it opened, as after a restore. It says
`was moved or replaced` and exits with 1, within ten seconds if it's idle, so start it again.

## The rules file
| Line | Meaning |
|-|-|
| `person NAME...` | Each of them has a desk. |
| `role NAME: NAME...`, `department …`, `group …` | Its mail goes to its members, who may be other groups. |
| `forward NAME DAYS: NAME...` | On those days, a person's or a group's ordinary mail goes to the others instead. If several forwards cover a day, they all apply. |
| `confidential NAME...` | A letter that's addressed to any of them is personal. |

DAYS is `2027-01-04`, `2027-01-04..2027-01-15` (both included) or `2027-01-04..`, in the deliverer's
local time. A name is ASCII letters, digits and `._-`, and case doesn't matter. `#` starts a comment.

`rules` refuses a file that has a mistake or no person, that stays open for writing for two seconds,
or that changes while it's read. The old rules then stay in force. It reads a pipe to its end.

## The office
```text
rules/            every version of the rules, and `current`, which names the one in force
drafts/           the letter that's being posted
spool/ID/         letters that are waiting or under way
desks/NAME/       a person's mail folder, with read-only hard links named ID-SCAN
delivered/ID/     receipt.txt and letter.json, and the scan if its last trip gave nobody a new copy
returned/ID/      receipt.txt, letter.json and the scan
```
The folders spool/, delivered/ and returned/ are the *trays*.

A deliverer claims a letter by an flock on its folder. It makes a hard link for each recipient
inside that folder, and saves the list of them. It then renames each link onto its desk, which
delivers the copy and uses it up in one step. So whoever resumes the letter just moves the links that
are left.

## Who may read the mail
Run all the commands as one user. Desks are made when they're first needed. They and the trays are
closed to other users, except those in the mailroom user's own group, so don't share that group.
Every new folder is 775 at most, whatever the umask, though a default ACL above the office can allow
more (see Limits).

To give someone their desk, make them its owner, and keep it writable for the mailroom's user, as with
`chown ann office/desks/ann; chmod 770 office/desks/ann`. **Don't use `chown -R`.** The copies of a
letter are one file, so that would let them rewrite other people's mail.

A new office may be in a shared folder. The first `rules` gives the office and its folders the
mailroom user's own group, and removes their ACLs. If it can't close one, it names that folder, exits
with 1 and puts no rules in force. **An office that already has rules stays as it is.** To close one,
stop its deliverers, and run this as root, with the mailroom user's name in place of `mailroom`. Desks
keep their owners.
```sh
chgrp -R "$(id -gn mailroom)" office
setfacl -R -P -b office
find office -type d -exec chmod g-s,o-w {} +
find office -mindepth 1 -type d ! -path office/desks -exec chmod o-rwx {} +
```

## Limits
**Setting up an office**
- The whole office has to be on one local, journaling file system, such as ext4 or XFS.
- With umask 027 or 077, the office and `desks/` must be opened too, before someone can reach their
  own desk. `chmod o+x office office/desks` does that.
- Whoever may write to a folder above the office can swap the whole office. So if it's to go below a
  folder whose default ACL lets other users write, or below a setgid one with umask 002, make its
  parent yourself first.

**Unfinished files**
- A scanner that closes its file between pages can be caught halfway, even where Linux can tell
  whether the file is open. Post a scan only once its last page is written.
- Linux only tells that to the file's owner or to root, only on a local disk, and not of a file that's
  given as `/dev/stdin` or `/dev/fd/N`.
- Where Linux can't tell, `post` takes a scan only once it has been unchanged for five seconds. It
  waits out the rest of that time, and refuses the scan if it changes meanwhile. A scanner that pauses
  for longer can still be caught halfway, and so can one whose files are dated by a clock that's
  behind.
- Where Linux can't tell, `rules` takes its file at once, even if it's unfinished.

**Tidying by hand**
- Clearing out `delivered/` lets a repeated post deliver again, since a letter's folder is the only
  record that it was posted. The same goes for `returned/`.
- A copy that's gone from a letter's folder in the spool counts as delivered. If you delete one by
  hand, that person never gets it, though the receipt says that they did.

**Output**
- A deliverer that's killed may not print its last letter's dead ends. The receipt has them.
- A command whose output can't be written may exit with 101, though it has done its work.

## What's proved
The compiler proves the statements in this section for every input, when you run `stet prove`. They
cover who should get a letter, and the order of the steps that deliver it. That the disk then ends up
with one copy on each desk is only tested.

A letter makes one *trip* when it's posted, and another for each resend. A trip's *plan* is the list
of desks and dead ends that a deliverer works out and saves. To *sync* is to make a change outlast a
power cut.

**Who gets a letter**
- Ordinary mail for a name goes to all the targets of its forwards that cover the day. With no such
  forward, it goes to all of a group's members, or stays at a person's desk. It goes nowhere else.
- Personal mail goes to all of a group's members, or stays at a person's desk, unless that name is
  away on every day from then on. It goes nowhere else.
- A letter's plan lists exactly the desks that those steps lead to, each once and with a true route,
  apart from the people who were on one of its earlier trips. A resend forgets no trip.
- A resend saves the addresses that it's given. With none, it saves those of the letter's last trip,
  whatever a failed resend left behind.

**Personal letters**
- A trip is personal just if the letter was marked, an earlier trip or a plan that `readdress` dropped
  was personal, or its rules list one of its addresses as `confidential`. Its plan then reaches
  people only as addresses or as members of groups.
- If it reaches a name that's away with no last day, its plan returns it to the mailroom. For anyone
  else in the plan who's away, it has the first later day that none of their forwards covers.
- No command reads a personal letter and saves it as an ordinary one, or with an ordinary plan. A
  resend makes one personal just if it's given `--personal`.
- `post --personal` succeeds only if it saved the letter as personal, or read that it was already.
  It marks an earlier post only if it read that it had no plan and no earlier trip, and changes
  nothing else in it. It says that it's too late only of a letter that it read as routed and not
  personal.

**Corrections**
- `readdress` reads a letter only after it has claimed it in the spool. It succeeds only if it saved
  it with just the addresses that it was given, and with no plan. The file name and the earlier trips
  stay, and the letter is personal just if it was, or `--personal` was given. All that takes one save.
  (A `confidential` address makes it personal only once it's routed, so correcting that address
  before then leaves it ordinary.)
- It drops a plan only if it saw each of that plan's copies still waiting. It says that it's too late
  only if it found one gone, or took one to be on its desk already.
- When it says that it's too late, or that there's no such letter, it has saved nothing.
- It never takes the lock that all posts and resends queue for.

**Loops and other dead ends**
- If a letter reaches any name from which no desk can be reached, its plan has a dead end and
  returns it to the mailroom, whoever else gets a copy. So does a plan that reaches nobody.
- Of the names that it reaches, each one on a loop with no real recipient is listed in a loop, and
  each unknown name, empty group and name that's away with no last day is listed as that.
- Each dead end has a true route, and no desk can be reached from where that ends.

**What a deliverer does with the plan**
- It reads the rules and makes copies only for a letter that it found with no plan. It routes that
  letter once, and saves the plan, which reads back the same, before any copy goes out.
- Before it saves the plan, it has synced the folder of waiting copies. If the scan ran out of hard
  links and had to be copied, it has also made that file read-only, and then synced it.
- It clears away the waiting copies of a dropped or unsaved plan only after it has synced the
  letter's folder.
- It makes copies of the scan for just the people in the saved plan, and hands over to just those. It
  does that by renaming each one's copy onto their own desk, and never replaces or removes a file
  there.
- A letter leaves the spool only after every copy that was still waiting has been moved, or taken to
  be on its desk already, and then each recipient's desk has been synced. (The sync passes over a
  desk that has become a link, or that the mailroom can't read.) By then a receipt has been made from
  the saved plan and saved.
- The letter goes to `delivered/` or `returned/`, as that plan says. Its scan is removed only after
  handing over, only if it goes to `delivered/`, and only if that plan has at least one desk.
- `post` adds a letter only if its search of `spool/`, `returned/` and `delivered/` didn't find that
  id.

**Where the proofs stop.** They begin with the rules as they were parsed, and end at the calls that
one command makes to the file system. They cover the names in the calls that make, move and remove
copies, but mostly not which open folder a name is looked up in. They assume the claims of Stet's
libraries, and don't rule out a panic. Two things are checked at run time: that a name is safe as a
folder's name, and that a version of the rules still matches its hash when it's loaded.

## What's only tested
`stet test --scripts` runs the tests. Most of them run the program on a simulated machine, and the
scripts in test/ run it on a real disk. They try many cases of what follows, but nothing proves it.

**Delivery**
- The disk ends up as the plan says, with one whole copy for each desk. That depends on the locks, the
  syncs, a letter's id and the search for an earlier post. Simulations try kills, power cuts, disk
  errors and races, while recipients delete their mail and the rules change. They also stall
  `deliver`, `post` and `resend` before each file operation, while others move the letter. Scripts
  race and kill real deliverers, and send one letter to 66,000 desks.
- `deliver` and `readdress` can tell that a copy is on its desk already, as a power cut can leave it,
  and don't take another file of that name for the copy. The proofs don't say that they compare the
  right two files.
- A letter is routed by the rules in force. Its plan is proved to name the version that the deliverer
  just read, but it's only tested that the rules which it holds in memory are that version's.
- Each route is a shortest one, and a loop's report names just that loop. Both are compared with a
  slow model, on up to 40 names, for ordinary letters. Personal ones use the same search.
- A watcher stops once its office is moved or replaced.

**Marks and corrections**
- A letter that's marked as personal after its post stays personal, whatever else is running, and
  marking it hangs no other command. Simulations stall `post --personal`, `deliver` and `resend`
  against each other, and cut the power, and a script races real ones. `readdress --personal` is
  simulated in the same way, against `deliver`, `post` and another `readdress`.
- No copy goes out by the old addresses after a `readdress`, and it hangs no other command.
  Simulations stall it against `deliver`, `post`, `resend` and itself, and cut the power, and a script
  races real ones.
- `readdress` accepts every letter in the spool that has reached nobody on this trip.

**Input and output**
- The program reads its command line and the rules file correctly, keeps each version of the rules,
  and finds today's date.
- `rules` refuses a file that's still open for writing, changes as it's read or has no person.
- `post` refuses a scan that's still being written, or that changes before it's copied whole. It waits
  five seconds where it has to, and clears away its draft if it fails.
- `post` gives a letter the addresses that it was asked to, and a repeated post reports those that the
  letter has now.
- Receipts and messages have the right text, and are printed at the right time, even for a letter
  that's held up.

**Permissions**
- Folders and posted scans get the right modes, and a new office is closed to other users. A script
  works out what others may do from the real owners, modes and ACLs. No test runs as another user, or
  delivers to a desk that belongs to one.

## Where the code and its tests are
NOTES.md has the rules that must always hold, and the smaller ones that this page leaves out. The
files below are in src/. The tests share the helpers in scene.tests and recipients.tests.

| Subject | Code (.stet) | Tests (.tests) |
|-|-|-|
| The command line, and `route` | main | main |
| The rules file and its versions | rules_file, editions, closed_files | rules_file, installing |
| Who gets a letter | rules, routing, reach, dead_ends | routing, personal |
| Making an office | new_office, layout | new_office |
| The locks | office | office |
| Posting | posting, closed_files | posting, repeated_posts |
| Marking a letter late | marking | marking |
| Correcting | readdressing | readdressing |
| Resending | resending | resending |
| Delivering | delivery, letters, copies, receipts | delivery, held_up |
| Watching the spool | spool_run | watching |
