// Puts a returned letter back in the spool.
import ./layout { Tray }
import ./letters { Letter }
import ./office { Office }
import ./rules { Name }

pub data NotReturned { id: Text }

pub NotReturned is Shown {
  fn text(self) -> LogLine { "there's no letter {@id} in returned/" }
}

// Sends a returned letter out again. Posting its scan anew would give a second copy to everyone
// whom it did reach.
pub fn resend(office: Office, id: Str, addresses: [Name], is_personal: Bool) {
  // The record that's saved is ready for a new plan, and forgets nobody who has had the letter.
  claim before Letter.save(saved, _) {
    last Letter.load returned found
      and saved.plan is none
      and saved.file_name == found.file_name
      and saved.earlier
        == found.earlier + if found.plan is some(finished) { [finished] } else { [] }
  }

  // It goes to the addresses that it's given, or else to those of its last trip, whatever an
  // earlier resend left in the record.
  claim before Letter.save(saved, _) {
    if not addresses.is_empty() { saved.addresses == addresses }
  }

  claim before Letter.save(saved, _) {
    if addresses.is_empty() and saved.earlier.last() is some(trip) {
      saved.addresses == trip.addresses
    }
  }

  // It's personal just if it was, or is being marked now.
  claim before Letter.save(saved, _) {
    last Letter.load returned found and saved.is_personal() == (found.is_personal() or is_personal)
  }

  // Only then does the letter go back in the spool.
  claim before Office.move_letter(_, _, _, _) { Letter.save returned _ }

  held = office.claim_letter(Tray.returned, id, forever) else fail NotReturned { id }
  var letter = Letter.load(held.folder)
  letter.ready_for_resend(addresses, is_personal)

  // The wait comes first, so that a resend that's canceled during it has changed nothing.
  _intake = office.lock_intake()
  letter.save(held.folder)
  office.move_letter(id, Tray.returned, Tray.spool)
}
