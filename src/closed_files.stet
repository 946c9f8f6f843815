// A file that another program writes, which can be read only as that left it when it closed it.
import file_details
import io
import system
import tasks

// `closed_as` is how the file looked at a moment when it counted as closed.
pub type ClosedFile { file: io.File, closed_as: io.Stat }

pub data StillBeingWritten { name: Text }

pub StillBeingWritten is Shown {
  fn text(self) -> LogLine { "{@name} is still open for writing" }
}

// A file that's just been closed can stay open a little longer, in a child that its writer forked
// meanwhile. This gives that two seconds. Where Linux won't say whether the file is open, it counts
// as closed once it's unchanged for `quiet_time`.
pub fn ClosedFile.open(path: Path, quiet_time: Duration) -> ClosedFile {
  file = file_details.open_regular_file(path)
  name = own_name(path)
  for _ in 0..100 {
    before = file.stat()

    // The limits in package.stet don't let this be asked of a name such as /dev/fd/3.
    is_open = io.is_open_for_writing(name) catch io.Error { reason: :denied, .. } { none }
    if is_open is none and tasks.sleep(time_left(quiet_time, before)) is not :woke { break }

    // That answer is about whichever file has the name now.
    after = io.stat(name) else fail file.error(:changed)
    if not after.is_same_file(before) { fail file.error(:changed) }
    if is_open != true and after == before { return ClosedFile { file, closed_as: before } }
    if is_open is none { fail file.error(:changed) }
    if tasks.sleep(20ms) is not :woke { break }
  }

  fail StillBeingWritten { name: file.name }
}

// A file that's dated in the future may have changed just now, but no later than that.
fn time_left(quiet_time: Duration, stat: io.Stat) -> Duration {
  age = Clock.now() - stat.modified.moment()
  (quiet_time - age).clamp(0s, quiet_time)
}

// Passes the file on in pieces. They're only the whole file if this succeeds.
pub fn ClosedFile.read_with(self, add: fn([u8]) fails io.Error) {
  @file.read_with(add) catch e {
    @check_unchanged()  // Reading a file that has shrunk only says that it's busy.
    fail e
  }

  @check_unchanged()
}

// Reads a file once it's closed, or at once where Linux won't say. A pipe is read to its end.
pub fn read_text(path: Path) -> Text {
  closed = ClosedFile.open(path, quiet_time: 0s) catch io.Error { reason: :not_file, .. } {
    return io.read_text(path)
  }

  var contents = List<u8>()
  closed.read_with(piece => contents.extend(piece))
  contents.into_text() else fail closed.file.error(:not_utf8)
}

fn ClosedFile.check_unchanged(self) {
  if @file.stat() != @closed_as { fail @file.error(:changed) }
}

// Asking whether a link is open for writing says nothing of the file that it leads to.
fn own_name(path: Path) -> Path {
  // The limits in package.stet allow the target of a link on the command line, except for these.
  is_inherited =
    ["/dev/stdin", "/dev/fd/", "/proc/"].any(start => path.display().starts_with(start))
  is_link = file_details.metadata(path, false)?.kind is some(:link)
  if is_inherited or not is_link { return path }

  // The link may lead to one of those.
  target = system.any_path(io.real_path(path))
  _ = io.stat(target) catch io.Error { reason: :denied, .. } { return path }
  target
}
