// The folder that holds an office's rules, letters and desks. README.md shows its layout.
import file_details
import io
import ./access
import ./layout { Tray, passage_mode, private_mode }

// Recipients can write inside this tree, so all access goes through `top`, which follows no link.
pub data Office { top: io.Folder }

pub data NotAnOffice {}

pub NotAnOffice is Shown {
  fn text(self) -> LogLine {
    "this office has no rules yet: install some with `mailroom OFFICE rules`"
  }
}

// Opens an office, and makes whatever it lacks. One that has no rules yet is new, and is closed to
// other users before it gets any.
pub fn Office.create(path: Path) -> Office {
  // A mode that's asked for holds even where a default ACL takes the umask's place.
  if not io.exists(path) {
    file_details.make_folder(path, passage_mode) catch e {
      if e.reason is not :exists | :missing { fail e }
    }
  }

  top = open_with_passage(path)
  is_new = not has_rules(top)

  // This comes first, so that the folders below get no other group or ACL from it.
  if is_new { access.protect_names(top) }
  for name in [layout.rules_folder, layout.drafts_folder, layout.desks_folder]
      + Tray.all.map(tray => tray.name) {
    mode = if name == layout.desks_folder { passage_mode } else { private_mode }
    top.make_folders(name, mode)
    if is_new { access.close(top.subfolder(name), mode) }
  }

  if is_new { close_desks(top.subfolder(layout.desks_folder)) }
  Office { top }
}

// Anyone may pass through desks/, so a desk that's there already has to be closed itself.
fn close_desks(desks: io.Folder) {
  for entry in desks.list() {
    if entry.stat.kind is :folder { access.close(desks.subfolder(entry.name), private_mode) }
  }
}

fn has_rules(top: io.Folder) -> Bool { top.exists(layout.current_rules) }

// Opens a folder, and makes it and those above it if they're missing. The limits in package.stet
// allow that only by a call that takes no mode, so this tightens the umask for that call.
fn open_with_passage(path: Path) -> io.Folder {
  umask = ProcessControl.umask(0o777)
  _ = ProcessControl.umask(umask | (0o777 & ~passage_mode))
  folder = io.Folder.open_or_create(path) catch e {
    _ = ProcessControl.umask(umask)
    fail e
  }

  _ = ProcessControl.umask(umask)
  folder
}

pub fn Office.open(path: Path) -> Office {
  top = io.Folder.open_to_edit(path)
  if not has_rules(top) { fail NotAnOffice {} }
  Office { top }
}

pub data Moved { name: Text }

pub Moved is Shown {
  fn text(self) -> LogLine { "{@name} was moved or replaced" }
}

// An open office goes wherever its folder does. This fails unless `path` still leads there.
pub fn Office.check_is_at(self, path: Path) {
  if not (io.stat(path) is some(named)
      and @top.stat() is some(opened)
      and named.is_same_file(opened)) {
    fail Moved { name: @top.name }
  }
}

// Whoever puts a letter in the spool holds this lock. Deliverers only take letters out, so they
// don't need it.
pub fn Office.lock_intake(self) -> io.Lock { @top.subfolder(layout.drafts_folder).lock() }

// Call this with the intake locked. The spool comes first, so a letter that leaves it during the
// search is still found.
pub fn Office.find(self, id: Str) -> Tray? {
  for tray in Tray.all {
    if @top.exists(tray.path_of(id)) { return tray }
  }

  none
}

// Opens a letter's folder, which then stays open wherever the letter moves. It searches as `find`
// does, so call this with the intake locked too.
pub fn Office.open_letter(self, id: Str) -> io.Folder {
  for tray in Tray.all {
    return @top.subfolder(tray.path_of(id)) catch io.Error { reason: :missing, .. } { continue }
  }

  fail @top.error(Tray.delivered.path_of(id), :missing)
}

// A letter that's locked for this process. The kernel lets go of it when the process ends, however
// that happens, so a claim is never stale and never has to be timed out.
pub type Claim { pub readonly folder: io.Folder, lock: io.Lock }

// Returns none if the letter isn't in that tray, or if someone else holds it for all of `wait`.
pub fn Office.claim_letter(self, tray: Tray, id: Str, wait: Duration) -> Claim? {
  path = tray.path_of(id)
  folder = @top.subfolder(path) catch io.Error { reason: :missing, .. } { return none }
  lock = folder.lock(wait) catch io.Error { reason: :busy, .. } { return none }

  // The last holder may have moved the letter after we opened it.
  in_tray = try @top.stat(path)
  if not in_tray.is_same_file(try folder.stat()) { return none }
  Claim { folder, lock }
}

pub fn Office.move_letter(self, id: Str, from: Tray, to: Tray) {
  // It renames that letter's folder between those trays, durably, and does nothing else.
  claim never uses files except [io.Folder.rename_new]
  claim if succeeds { io.Folder.rename_new returned _ }
  claim before io.Folder.rename_new(_, source, target, durable, _) {
    source == "{from.name}/{id}" and target == "{to.name}/{id}" and durable
  }

  @top.rename_new(from.path_of(id), to.path_of(id))
}
