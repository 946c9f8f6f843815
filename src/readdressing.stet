// Corrects the addresses of a letter that's waiting in the spool.
import io
import ./copies
import ./layout { Tray }
import ./letters { Letter }
import ./office { Office }
import ./rules { Name }

pub data NotInSpool { id: Text }

pub NotInSpool is Shown {
  fn text(self) -> LogLine { "there's no letter {@id} in spool/" }
}

pub data UnderWay { id: Text }

pub UnderWay is Shown {
  fn text(self) -> LogLine {
    "it's too late to readdress {@id}, which has already reached a desk"
  }
}

// A deliverer holds a letter from before it reads the record until its last copy is out, so none
// can still be going by the old addresses. This takes no other lock, so it can't hang anyone.
pub fn readdress(office: Office, id: Str, addresses: [Name], is_personal: Bool) {
  // The record is read only once that letter is held in the spool.
  claim before Letter.load(folder) {
    any Office.claim_letter(_, tray, name, _) returned claimed {
      tray is :spool and name == id and claimed is some(held) and held.folder.name == folder.name
    }
  }

  // Success means that it was saved with just these addresses, and with no plan.
  claim if succeeds {
    last Letter.save(saved, _) returned _ and saved.addresses == addresses and saved.plan is none
  }

  // The addresses and the mark are saved in one step.
  claim Letter.save.calls.size <= 1

  // It keeps its name and its earlier trips, and is personal just if it was, or is being marked
  // now.
  claim before Letter.save(saved, _) {
    last Letter.load returned found
      and saved.file_name == found.file_name
      and saved.earlier == found.earlier
      and saved.is_personal() == (found.is_personal() or is_personal)
  }

  // Nobody who has had a copy is forgotten: a plan is dropped only if all of its copies still wait.
  claim before Letter.save(_, _) {
    last Letter.load returned found
      and if found.plan is some(plan) {
        last copies.has_any_gone_out(_, _, scan, people) returned false
          and scan == found.file_name
          and plan.is_for(people)
      }
  }

  // It says that it's too late only if a copy has gone out.
  claim if fails UnderWay(_) { last copies.has_any_gone_out returned true }

  // A refusal changes nothing, since the record is all that it ever writes.
  claim if fails NotInSpool(_) or fails UnderWay(_) { Letter.save never called }
  claim never uses files except [files.read, Office.claim_letter, Letter.save, io.Folder.sync]

  // It never takes the intake, which a resend waits for while it holds its letter.
  claim never uses Office.lock_intake

  if Name.of(id) is none { fail NotInSpool { id } }  // Every id is a name, and none is a path.
  held = office.claim_letter(Tray.spool, id, forever) else fail NotInSpool { id }
  var letter = Letter.load(held.folder)

  // Only the plan says who has had a copy on this trip, so it can't be dropped once anyone has.
  if letter.plan is some(plan)
      and copies.has_any_gone_out(office, held.folder, letter.file_name, plan.recipients()) {
    fail UnderWay { id }
  }

  // Whoever posted the letter may have died before syncing. If a power cut undid that post, its
  // repeat would bring the old addresses back.
  office.top.sync(Tray.spool.name)
  letter.readdress(addresses, is_personal)
  letter.save(held.folder)
}
