// Corrects the addresses of a letter that's waiting in the spool.
import ./letters { Letter }
import ./office { Office, Tray }
import ./rules { Name }

pub data NotInSpool { id: Text }

pub NotInSpool is Shown {
  fn text(self) -> LogLine { "there's no letter {@id} in spool/" }
}

pub data UnderWay { id: Text }

pub UnderWay is Shown {
  fn text(self) -> LogLine { "it's too late to readdress {@id}, which is under way" }
}

// A deliverer holds a letter from before it reads the record until its last copy is out, so none
// can still be going by the old addresses. This takes no other lock, so it can't hang anyone.
pub fn readdress(office: Office, id: Str, addresses: [Name]) {
  if Name.of(id) is none { fail NotInSpool { id } }  // Every id is a name, and none is a path.
  held = office.claim_letter(Tray.spool, id, forever) else fail NotInSpool { id }
  letter = Letter.load(held.folder)
  if letter.plan is not none { fail UnderWay { id } }

  // Whoever posted the letter may have died before syncing. If a power cut undid that post, its
  // repeat would bring the old addresses back.
  office.top.sync(Tray.spool.name)
  Letter { ..letter, addresses }.save(held.folder)
}
