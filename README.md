# mailroom
Delivers scanned mail through nested groups and absence forwarding into mail folders. Each person
gets one copy, however many deliverers race, whenever they're killed, and whatever the recipients
have done with their mail meanwhile. It's for Linux.

Build it with `stet build`, and put tmp/main on your PATH as `mailroom`.

## Try it
```sh
cat > rules.txt <<END
person ann bob carl dora
department sales: ann export
department export: ann bob
role treasurer: carl
forward carl 2027-01-04..: dora
forward dora 2027-01-08..: carl   # Oops: they forward to each other.
END
echo 'Please pay 100.' > bill.txt

mailroom office rules rules.txt
id=$(mailroom office post bill.txt sales treasurer)
mailroom office deliver
cat office/returned/$id/receipt.txt
```
```text
Receipt for dbf38bdf94bc0d3e2e57-bill.txt

Addressed to sales, treasurer
Routed on 2027-01-09 by rules 2f3ce8f69e800d32
  to ann: sales > ann
  to bob: sales > export > bob
  dead end: treasurer > carl: loop with no real recipient, among carl, dora
Outcome: delivered to 2 desks, and returned to the mailroom
```
Mend the rules, and send it on. Dora gets it, and Ann and Bob don't get it again.
```sh
sed -i '/^forward dora/d' rules.txt
mailroom office rules rules.txt
mailroom office resend $id
mailroom office deliver
ls office/desks/*
```

## Commands
| `mailroom OFFICE …` | What it does |
|-|-|
| `rules FILE` | Checks the rules and puts them in force. The first time, it creates the office. |
| `route ADDRESS... [--on DAY]` | Shows where a letter would go. It exits with 1 if there's a dead end. |
| `post SCAN ADDRESS...` | Copies a scan into the spool, and prints the letter's id. It's safe to repeat. |
| `deliver [--watch]` | Delivers what's in the spool, and with `--watch` whatever arrives. Run as many as you like, and kill them when you like. |
| `resend ID [ADDRESS...]` | Puts a returned letter back in the spool, with new addresses if you give any. |

A command exits with 1 if it fails, and with 2 for a wrong command line. `deliver` fails if trouble
kept a letter in the spool, but not because one was returned.

## The rules file
| Line | Meaning |
|-|-|
| `person NAME...` | Each has a desk. |
| `role NAME: NAME...`, `department …`, `group …` | Its mail goes to its members, who may be other groups. |
| `forward NAME DAYS: NAME...` | On those days, a person's or a group's mail goes to the others instead. |

DAYS is `2027-01-04`, `2027-01-04..2027-01-15` (both included) or `2027-01-04..`, in the deliverer's
local time. A name is ASCII letters, digits and `._-`, and case doesn't matter. `#` starts a comment.

## The office
```text
rules/            every version of the rules, and `current`, which names the one in force
drafts/           the letter that's being posted
spool/ID/         letters that are waiting or under way
desks/NAME/       a person's mail folder, with read-only hard links named ID-SCAN
delivered/ID/     receipt.txt and letter.json
returned/ID/      the same, and the scan
```
A deliverer claims a letter by an flock on its folder. It makes a hard link for each recipient
inside that folder, and saves the plan. It then renames each link onto its desk, which delivers the
copy and uses it up in one step. So whoever resumes the letter just moves the links that are left.

That takes **one local, journaling file system** for the whole office, such as ext4 or XFS. Run all
the commands as one user. Desks are made when they're first needed, and are closed to other users.
To give someone theirs, make them its owner, and keep it writable for the mailroom's user.

## What's proved
- A letter's plan lists nobody twice, and nobody who was on one of its earlier trips.
- Apart from those, it lists exactly the people whom the rules lead to and who aren't forwarding
  that day, each with a route that the rules allow. Reading the rules file, and looking up a group's
  members or a forward's targets, are only tested.
- A deliverer reads the rules and makes copies only for a letter that it found with no plan. It hands
  out none until a plan is saved, and doesn't take the letter out of the spool when a desk has
  refused its copy. Noticing a refusal is only tested.
- A plan that reaches nobody, or has a dead end, ends in `returned/`. Finding and describing the dead
  ends is only tested, against a slow model.

## What's only tested
That the disk ends up as the plan says, with one copy for each desk, and the text of the receipts.
Simulations try kills, power cuts, disk errors and races, while recipients delete their mail and the
rules change. Scripts race and kill real deliverers, and send one letter to 66,000 desks. Desks that
belong to other users haven't been tested.
