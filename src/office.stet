// An open office, and the two locks by which commands share it: the intake's and each letter's.
import io
import ./layout { Tray }

// Recipients can write inside this tree, so all access goes through `top`, which follows no link.
pub data Office { top: io.Folder }

pub data NotAnOffice {}

pub NotAnOffice is Shown {
  fn text(self) -> LogLine {
    "this office has no rules yet: install some with `mailroom OFFICE rules`"
  }
}

// An office is new until it has rules.
pub fn has_rules(top: io.Folder) -> Bool { top.exists(layout.current_rules) }

pub fn Office.open(path: Path) -> Office {
  top = io.Folder.open_to_edit(path)
  if not has_rules(top) { fail NotAnOffice {} }
  Office { top }
}

// Whoever puts a letter in the spool holds this lock. Deliverers only take letters out, so they
// don't need it.
pub fn Office.lock_intake(self) -> io.Lock { @top.subfolder(layout.drafts_folder).lock() }

// Call this with the intake locked. The spool comes first, so a letter that leaves it during the
// search is still found.
pub fn Office.find(self, id: Str) -> Tray? {
  for tray in Tray.all {
    if @top.exists(tray.path_of(id)) { return tray }
  }

  none
}

// Opens a letter's folder, which then stays open wherever the letter moves. It searches as `find`
// does, so call this with the intake locked too.
pub fn Office.open_letter(self, id: Str) -> io.Folder {
  for tray in Tray.all {
    return @top.subfolder(tray.path_of(id)) catch io.Error { reason: :missing, .. } { continue }
  }

  fail @top.error(Tray.delivered.path_of(id), :missing)
}

// A letter that's locked for this process. The kernel lets go of it when the process ends, however
// that happens, so a claim is never stale and never has to be timed out.
pub type Claim { pub readonly folder: io.Folder, lock: io.Lock }

// Returns none if the letter isn't in that tray, or if someone else holds it for all of `wait`.
pub fn Office.claim_letter(self, tray: Tray, id: Str, wait: Duration) -> Claim? {
  path = tray.path_of(id)
  folder = @top.subfolder(path) catch io.Error { reason: :missing, .. } { return none }
  lock = folder.lock(wait) catch io.Error { reason: :busy, .. } { return none }

  // The last holder may have moved the letter after we opened it.
  in_tray = try @top.stat(path)
  if not in_tray.is_same_file(try folder.stat()) { return none }
  Claim { folder, lock }
}

pub fn Office.move_letter(self, id: Str, from: Tray, to: Tray) {
  // It renames that letter's folder between those trays, durably, and does nothing else.
  claim never uses files except [io.Folder.rename_new]
  claim if succeeds { io.Folder.rename_new returned _ }
  claim before io.Folder.rename_new(_, source, target, durable, _) {
    source == "{from.name}/{id}" and target == "{to.name}/{id}" and durable
  }

  @top.rename_new(from.path_of(id), to.path_of(id))
}
