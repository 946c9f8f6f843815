// Takes a letter from the spool to its desks. A deliverer may be killed at any point, and any other
// then carries on from what's in the letter's folder.
import io
import ./calendar
import ./copies
import ./editions { Edition }
import ./layout { Tray }
import ./letters { Letter, Plan }
import ./office { Office }
import ./receipts
import ./rules { Name }

const receipt_name = "receipt.txt"

pub type Outcome =
  | not_ours                       // Another deliverer has the letter, or has finished it.
  | held_up(Plan, List<io.Error>)  // Desks refused their copies, or the disk failed.
  | finished(Plan)

// `edition` saves reading the same rules again for each letter.
pub type Deliverer { pub readonly office: Office, edition: Edition? = none }

pub fn Deliverer.new(take office: Office) -> Deliverer { Deliverer { office } }

pub fn Deliverer.waiting_letters(self) -> List<Text> {
  // A deliverer may have died after it took a letter out, and before that move was durable.
  for tray in Tray.all.reversed() { @office.top.sync(tray.name) }
  @office.top.list_names(Tray.spool.name)
}

// Whether this is the plan in the letter's folder: the one that a deliverer has just saved, or else
// the one that it found there.
spec fn is_saved_plan(plan: Plan) -> Bool {
  (last Letter.save(saved, _) returned _ and saved.plan == plan)
    or (Letter.save never called and last Letter.load returned found and found.plan == plan)
}

pub fn Deliverer.deliver(edit self, id: Str) -> Outcome {
  // The rules are read, and copies are made, only for a letter that was found with no plan.
  claim before editions.current_version(_) {
    last Letter.load returned found and found.plan is none
  }

  claim before copies.prepare(_, _, _) { last Letter.load returned found and found.plan is none }

  // The letter that was found is routed once, by the rules that are in force and on today's date.
  claim Letter.plan_trip.calls.size <= 1
  claim before Letter.plan_trip(letter, edition, day) {
    (last Letter.load returned found and letter == found)
      and (last editions.current_version returned version and edition.version == version)
      and (last calendar.today returned today and day == today)
  }

  // What's saved is that letter with that plan, once there's a copy for just the people in it.
  claim before Letter.save(saved, _) {
    last Letter.load returned found
      and last Letter.plan_trip returned plan
      and saved == found.with_plan(plan)
      and last copies.prepare(_, scan, people) returned _
      and scan == found.file_name
      and plan.is_for(people)
  }

  claim before copies.prepare(_, _, _) { Letter.save never called }

  // A personal letter stays so.
  claim before Letter.save(saved, _) {
    last Letter.load returned found and if found.is_personal() { saved.is_personal() }
  }

  // No copy goes out until a plan is saved, and they go to just the people in that plan.
  claim before copies.hand_over(_, _, scan, people) {
    last Letter.load returned found
      and scan == found.file_name
      and any plan: Plan { is_saved_plan(plan) and plan.is_for(people) }
  }

  // By then the spool and the letter's folder have been synced, whoever wrote them.
  claim before copies.hand_over(_, letter, _, _) {
    (any io.Folder.sync(_, path) returned _ { path == "spool" })
      and any io.Folder.sync(folder, path) returned _ { folder.name == letter.name and path == "" }
  }

  // The receipt is of that plan and of the earlier trips, and is saved before the letter leaves.
  claim before receipts.text(letter, plan) {
    is_saved_plan(plan)
      and last Letter.load returned found
      and letter.file_name == found.file_name
      and letter.earlier == found.earlier
  }

  claim before Office.move_letter(_, _, _, _) {
    last receipts.text returned receipt
      and last io.Folder.save(_, name, contents, _, durable) returned _
      and name == receipt_name
      and contents == receipt.bytes
      and durable
  }

  // A letter doesn't leave the spool while a desk has refused its copy.
  claim before Office.move_letter(_, _, _, _) {
    last copies.hand_over returned refused and refused.is_empty()
  }

  // Apart from handing over, it can't touch a desk. It saves only the record and the receipt, and
  // removes only the waiting copies and the scan.
  claim never uses files except [
    files.read,
    Office.claim_letter,
    Office.move_letter,
    copies.prepare,
    copies.hand_over,
    io.Folder.save,
    io.Folder.remove,
    io.Folder.sync,
  ]

  claim before io.Folder.save(_, name, _, _, _) { name == "letter.json" or name == receipt_name }
  claim before io.Folder.remove_tree(_, path, _) { path == "copies" }
  claim before io.Folder.remove(_, path, _) {
    path == "copies"
      or (any person: Name { path == "copies/{person}" })
      or (copies.hand_over returned _
        and last Letter.load returned found
        and path == found.file_name)
  }

  // The scan is thrown away only if the saved plan doesn't return it.
  claim before io.Folder.remove(_, _, _) {
    if copies.hand_over returned _ {
      last Plan.tray(plan) returned :delivered and is_saved_plan(plan)
    }
  }

  // Nor is it thrown away unless this very trip gave somebody a copy. Earlier ones may be long
  // gone.
  claim before io.Folder.remove(_, _, _) {
    if copies.hand_over returned _ {
      last copies.hand_over(_, _, _, people) returned refused
        and refused.is_empty()
        and not people.is_empty()
    }
  }

  // It goes to the tray that the saved plan chooses.
  claim before Office.move_letter(_, moved, _, to) {
    moved == id and last Plan.tray(plan) returned chosen and is_saved_plan(plan) and chosen == to
  }

  // Unless it fails, it finishes the letter, or has one of two reasons not to.
  claim if succeeds {
    match result {
      :not_ours => any Office.claim_letter returned claimed { claimed is none }
      :held_up(plan, failures) => is_saved_plan(plan)
        and not failures.is_empty()
        and ((last copies.hand_over returned refused and refused == failures)
          or any Deliverer.carry_out failed error { failures == [error] })
      :finished(plan) => is_saved_plan(plan) and Office.move_letter returned _
    }
  }

  // Once copies may have gone out, the caller gets the plan, with its dead ends, whatever fails.
  claim if fails { copies.hand_over never called }

  held = @office.claim_letter(Tray.spool, id, 0s) else return :not_ours
  var letter = Letter.load(held.folder)
  plan = letter.plan else @settle_plan(held.folder, edit letter)
  failures = @carry_out(id, held.folder, letter, plan) catch e { [e] }
  if failures.is_empty() { :finished(plan) } else { :held_up(plan, failures) }
}

// Finishes a letter by its saved plan, unless desks refuse their copies. It returns those failures.
fn Deliverer.carry_out(
  self,
  id: Str,
  folder: io.Folder,
  letter: Letter,
  plan: Plan,
) -> List<io.Error> {
  // Whoever posted the letter or saved its plan may have died before syncing. If a power cut undid
  // either once copies had gone out, the letter could be delivered again.
  @office.top.sync(Tray.spool.name)
  folder.sync()

  failures = copies.hand_over(@office, folder, letter.file_name, plan.recipients())
  if not failures.is_empty() { return failures }

  folder.save(receipt_name, receipts.text(letter, plan))
  if plan.tray() is :delivered and not plan.desks.is_empty() { folder.remove(letter.file_name) }
  @office.move_letter(id, Tray.spool, plan.tray())
  []
}

// Routes the letter by today's rules. Saving the plan is the point of no return: before it nobody
// has a copy, and after it the rules are never read again and no copy is ever made again.
fn Deliverer.settle_plan(edit self, folder: io.Folder, edit letter: Letter) -> Plan {
  version = editions.current_version(@office)
  if @edition?.version != version { @edition = editions.load(@office, version) }
  edition = @edition else panic("it was just loaded")

  plan = letter.plan_trip(edition, calendar.today())
  copies.prepare(folder, letter.file_name, plan.recipients())
  letter.set_plan(plan)
  letter.save(folder)
  plan
}
