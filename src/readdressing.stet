// Corrects the addresses of a letter that's waiting in the spool.
import ./copies
import ./letters { Letter }
import ./office { Office, Tray }
import ./rules { Name }

pub data NotInSpool { id: Text }

pub NotInSpool is Shown {
  fn text(self) -> LogLine { "there's no letter {@id} in spool/" }
}

pub data UnderWay { id: Text }

pub UnderWay is Shown {
  fn text(self) -> LogLine {
    "it's too late to readdress {@id}, which has already reached a desk"
  }
}

// A deliverer holds a letter from before it reads the record until its last copy is out, so none
// can still be going by the old addresses. This takes no other lock, so it can't hang anyone.
pub fn readdress(office: Office, id: Str, addresses: [Name]) {
  if Name.of(id) is none { fail NotInSpool { id } }  // Every id is a name, and none is a path.
  held = office.claim_letter(Tray.spool, id, forever) else fail NotInSpool { id }
  var letter = Letter.load(held.folder)

  // Only the plan says who has had a copy on this trip, so it can't be dropped once anyone has.
  if letter.plan is some(plan)
      and copies.has_any_gone_out(office, held.folder, letter.file_name, plan.recipients()) {
    fail UnderWay { id }
  }

  // Whoever posted the letter may have died before syncing. If a power cut undid that post, its
  // repeat would bring the old addresses back.
  office.top.sync(Tray.spool.name)
  letter.readdress(addresses)
  letter.save(held.folder)
}
