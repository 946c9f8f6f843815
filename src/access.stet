// Closes a folder to everyone but this user and this user's own group. The mode that it's made with
// isn't enough, since it can get a group or an ACL from its parent, or may have been there already.
import file_details
import io
import system { FsError }
import unix { FileControl, FileInfo, Process }

// The first says who else may use a folder, and the second passes that on to what's made in it.
const acl_attributes: List<Text> = ["system.posix_acl_access", "system.posix_acl_default"]

const others_may_write = 0o002
const sticky = 0o1000

pub data CannotClose { folder: Text, reason: FsError }

pub CannotClose is Shown {
  fn text(self) -> LogLine { "{@folder} can't be closed to other users: {@reason}" }
}

// Takes away whatever a folder allows beyond `max_mode`.
pub fn close(folder: io.Folder, max_mode: Int) {
  require 0 <= max_mode <= 0o777

  take_over(folder, file_details.metadata_of(folder).mode & max_mode)
}

// Keeps other users from moving this user's names in a folder. It keeps its permissions, so one
// that all may write to becomes sticky, as /tmp is.
pub fn protect_names(folder: io.Folder) {
  mode = file_details.metadata_of(folder).mode
  take_over(folder, if (mode & others_may_write) == 0 { mode } else { mode | sticky })
}

// Durably gives a folder this user's own group, just this mode, and no ACL.
fn take_over(folder: io.Folder, mode: Int) {
  require 0 <= mode <= 0o7777

  if not is_taken_over(folder, mode) {
    set_access(folder, mode) catch e { fail CannotClose { folder: folder.name, reason: e.reason } }

    // Some disks accept such changes, and ignore them.
    if not is_taken_over(folder, mode) {
      fail CannotClose { folder: folder.name, reason: :unsupported }
    }
  }

  folder.sync()  // Whoever changed it may have been killed before this sync.
}

// Root may own it, since nothing keeps root out.
fn is_taken_over(folder: io.Folder, mode: Int) -> Bool {
  found = file_details.metadata_of(folder)
  (found.user == Process.user() or found.user == 0)
    and found.group == Process.group()
    and found.mode == mode
    and acls_of(folder).is_empty()
}

fn set_access(folder: io.Folder, mode: Int) {
  // The group changes first, since removing an ACL can give the folder's group more rights.
  file_details.set_metadata(folder, mode: mode, user: Process.user(), group: Process.group())

  // Linux removes an ACL that's set to nothing.
  for acl in acls_of(folder) {
    if FileControl.set_attribute(folder.handle, acl, []) is :failed(reason) {
      fail folder.error("", reason)
    }
  }
}

fn acls_of(folder: io.Folder) -> List<Text> {
  acl_attributes.filter(acl => match FileInfo.get_attribute(folder.handle, acl) {
    :ok(_) => true
    :failed(:missing | :unsupported) => false
    :failed(reason) => fail folder.error("", reason)
  })
}
