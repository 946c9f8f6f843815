// Marks a letter as personal after it was posted, for a clerk who forgot to.
import io
import ./letters { Letter }

pub data TooLate {}

// Makes the letter in this folder personal, unless it has gone out as an ordinary one. It may wait
// for whoever holds the letter, so don't call it with the intake locked.
pub fn make_personal(folder: io.Folder) {
  // It adds the mark and nothing else, to a letter that's never been routed.
  claim before Letter.save(saved, _) {
    last Letter.load returned found
      and found.plan is none
      and found.earlier.is_empty()
      and saved == found.with_mark()
  }

  // It refuses only a letter that has been routed and isn't personal.
  claim if fails TooLate(_) {
    Letter.save never called
      and last Letter.load returned found
      and not found.is_personal()
      and (found.plan is not none or not found.earlier.is_empty())
  }

  // Only a letter that can be marked is locked, since deliverers pass over one that's locked.
  var letter = Letter.load(folder)
  if can_be_marked(letter) {
    _lock = folder.lock()
    letter = Letter.load(folder)  // Whoever held the lock may have routed or marked it.
    if can_be_marked(letter) {
      letter.mark_personal()
      letter.save(folder)
    }
  }

  if not letter.is_personal() { fail TooLate {} }
  folder.sync()  // Whoever else made it personal may have been killed before this sync.
}

// Whether it's an ordinary letter that has never been routed.
fn can_be_marked(letter: Letter) -> Bool {
  not letter.is_personal() and letter.plan is none and letter.earlier.is_empty()
}
