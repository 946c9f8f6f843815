// Makes an office, and closes a new one to everyone but this user and this user's own group. The
// mode that a folder is made with isn't enough for that, since it can get a group or an ACL from
// its parent, or may have been there already.
import file_details
import io
import system { FsError }
import unix { FileControl, FileInfo, Process }
import ./layout { Mode, passage_mode, private_mode }
import ./office { Office, has_rules }

// The first says who else may use a folder, and the second passes that on to what's made in it.
const acl_attributes: List<Text> = ["system.posix_acl_access", "system.posix_acl_default"]

const others_may_write = 0o002
const sticky = 0o1000

pub data CannotClose { folder: Text, reason: FsError }

pub CannotClose is Shown {
  fn text(self) -> LogLine { "{@folder} can't be closed to other users: {@reason}" }
}

// Opens an office, and makes whatever it lacks. A new one is closed before it gets any rules.
pub fn create(path: Path) -> Office {
  top = make_top(path)
  if has_rules(top) {
    for (name, mode) in layout.folders { top.make_folders(name, mode) }
  } else {
    make_closed_folders(top)
  }

  Office { top }
}

// Opens the office's own folder, and makes it and those above it if they're missing. Neither call
// can do without the other. Only the first keeps its mode below a default ACL, where Linux ignores
// the umask. Only the second may make the folders above, by the limits in package.stet.
fn make_top(path: Path) -> io.Folder {
  if not io.exists(path) {
    file_details.make_folder(path, passage_mode) catch e {
      if e.reason is not :exists | :missing { fail e }
    }
  }

  _umask = tighten_umask(passage_mode)
  io.Folder.open_or_create(path)
}

// Puts the umask back as it was, when it's dropped.
unique type TightUmask { before: Mode } cleanup ProcessControl.umask(before)

fn tighten_umask(max_mode: Mode) -> TightUmask {
  before = ProcessControl.umask(0o777)  // The only way to read it is to set it.
  _ = ProcessControl.umask(before | (0o777 & ~max_mode))
  TightUmask { before }
}

fn make_closed_folders(top: io.Folder) {
  // This comes first, so that the folders below get no other group or ACL from it.
  protect_names(top)
  for (name, mode) in layout.folders {
    top.make_folders(name, mode)
    close(top.subfolder(name), mode)
  }

  // Anyone may pass through desks/, so a desk that's there already has to be closed itself.
  desks = top.subfolder(layout.desks_folder)
  for entry in desks.list() {
    if entry.stat.kind is :folder { close(desks.subfolder(entry.name), private_mode) }
  }
}

// Takes away whatever a folder allows beyond `max_mode`.
fn close(folder: io.Folder, max_mode: Mode) {
  take_over(folder, file_details.metadata_of(folder).mode & max_mode)
}

// Keeps other users from moving this user's names in a folder. It keeps its permissions, so one
// that all may write to becomes sticky, as /tmp is.
fn protect_names(folder: io.Folder) {
  mode = file_details.metadata_of(folder).mode
  take_over(folder, if (mode & others_may_write) == 0 { mode } else { mode | sticky })
}

// Durably gives a folder this user's own group, just this mode, and no ACL.
fn take_over(folder: io.Folder, mode: Int) {
  require 0 <= mode <= 0o7777

  if not is_taken_over(folder, mode) {
    set_access(folder, mode) catch e { fail CannotClose { folder: folder.name, reason: e.reason } }

    // Some disks accept such changes, and ignore them.
    if not is_taken_over(folder, mode) {
      fail CannotClose { folder: folder.name, reason: :unsupported }
    }
  }

  folder.sync()  // Whoever changed it may have been killed before this sync.
}

// Root may own it, since nothing keeps root out.
fn is_taken_over(folder: io.Folder, mode: Int) -> Bool {
  found = file_details.metadata_of(folder)
  (found.user == Process.user() or found.user == 0)
    and found.group == Process.group()
    and found.mode == mode
    and acls_of(folder).is_empty()
}

fn set_access(folder: io.Folder, mode: Int) {
  // The group changes first, since removing an ACL can give the folder's group more rights.
  file_details.set_metadata(folder, mode: mode, user: Process.user(), group: Process.group())

  // Linux removes an ACL that's set to nothing.
  for acl in acls_of(folder) {
    if FileControl.set_attribute(folder.handle, acl, []) is :failed(reason) {
      fail folder.error("", reason)
    }
  }
}

fn acls_of(folder: io.Folder) -> List<Text> {
  acl_attributes.filter(acl => match FileInfo.get_attribute(folder.handle, acl) {
    :ok(_) => true
    :failed(:missing | :unsupported) => false
    :failed(reason) => fail folder.error("", reason)
  })
}
