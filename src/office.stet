// The folder that holds an office's rules, letters and desks. README.md shows its layout.
import io

// Other users can't read anyone's mail until they're given their own desk.
pub const private_mode = 0o770

// A letter is a folder in one of these. It moves by a rename, so it's never in two, or in none.
pub type Tray = spool | returned | delivered

pub fn Tray.path_of(self, id: Str) -> Text { "{@name}/{id}" }

// Recipients can write inside this tree, so all access goes through `top`, which follows no link.
pub data Office { top: io.Folder }

pub data NotAnOffice {}

pub NotAnOffice is Shown {
  fn text(self) -> LogLine {
    "this office has no rules yet: install some with `mailroom OFFICE rules`"
  }
}

// Opens an office, and makes whatever it lacks.
pub fn Office.create(path: Path) -> Office {
  top = io.Folder.open_or_create(path)
  top.make_folders("rules", private_mode)
  top.make_folders("drafts", private_mode)
  for tray in Tray.all { top.make_folders(tray.name, private_mode) }
  Office { top }
}

pub fn Office.open(path: Path) -> Office {
  top = io.Folder.open_to_edit(path)
  if not top.exists("rules/current") { fail NotAnOffice {} }
  Office { top }
}

// Whoever puts a letter in the spool holds this lock. Deliverers only take letters out, so they
// don't need it.
pub fn Office.lock_intake(self) -> io.Lock { @top.subfolder("drafts").lock() }

// Call this with the intake locked. The spool comes first, so a letter that leaves it during the
// search is still found.
pub fn Office.find(self, id: Str) -> Tray? {
  for tray in Tray.all {
    if @top.exists(tray.path_of(id)) { return tray }
  }

  none
}
