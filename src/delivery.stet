// Takes a letter from the spool to its desks. A deliverer may be killed at any point, and any other
// then carries on from what's in the letter's folder.
import io
import ./calendar
import ./copies
import ./editions { Edition }
import ./letters { Letter, Plan }
import ./office { Office, Tray }
import ./receipts

pub type Outcome =
  | not_ours                 // Another deliverer has the letter, or has finished it.
  | held_up(List<io.Error>)  // These desks refused their copies, so it stays in the spool.
  | finished(Plan)

// `edition` saves reading the same rules again for each letter.
pub type Deliverer { office: Office, edition: Edition? = none }

pub fn Deliverer.new(take office: Office) -> Deliverer { Deliverer { office } }

pub fn Deliverer.waiting_letters(self) -> List<Text> {
  // A deliverer may have died after it took a letter out, and before that move was durable.
  for tray in Tray.all.reversed() { @office.top.sync(tray.name) }
  @office.top.list_names(Tray.spool.name)
}

pub fn Deliverer.deliver(edit self, id: Str) -> Outcome {
  // The rules are read, and copies are made, only for a letter that was found with no plan.
  claim before editions.current_version(_) {
    last Letter.load returned found and found.plan is none
  }

  claim before copies.prepare(_, _, _) { last Letter.load returned found and found.plan is none }

  // No copy goes out until a plan is saved.
  claim before copies.hand_over(_, _, _, _) {
    (last Letter.load returned found and found.plan is not none)
      or (last Letter.save(saved, _) returned _ and saved.plan is not none)
  }

  // A letter doesn't leave the spool while a desk has refused its copy.
  claim before Office.move_letter(_, _, _, _) {
    last copies.hand_over returned refused and refused.is_empty()
  }

  // It goes to the tray that its plan chooses.
  claim before Office.move_letter(_, _, _, to) { last Plan.tray returned chosen and chosen == to }

  held = @office.claim_letter(Tray.spool, id, 0s) else return :not_ours
  var letter = Letter.load(held.folder)
  plan = letter.plan else @settle_plan(held.folder, edit letter)

  // Whoever posted the letter or saved its plan may have died before syncing. If a power cut undid
  // either once copies had gone out, the letter could be delivered again.
  @office.top.sync(Tray.spool.name)
  held.folder.sync()

  failures = copies.hand_over(@office, held.folder, letter.file_name, plan.recipients())
  if not failures.is_empty() { return :held_up(failures) }

  held.folder.save("receipt.txt", receipts.text(letter, plan))
  if plan.tray() is :delivered { held.folder.remove(letter.file_name) }
  @office.move_letter(id, Tray.spool, plan.tray())
  :finished(plan)
}

// Routes the letter by today's rules. Saving the plan is the point of no return: before it nobody
// has a copy, and after it the rules are never read again and no copy is ever made again.
fn Deliverer.settle_plan(edit self, folder: io.Folder, edit letter: Letter) -> Plan {
  version = editions.current_version(@office)
  if @edition?.version != version { @edition = editions.load(@office, version) }
  edition = @edition else panic("it was just loaded")

  plan = letter.plan_trip(edition, calendar.today())
  copies.prepare(folder, letter.file_name, plan.recipients())
  letter.plan = plan
  letter.save(folder)
  plan
}
