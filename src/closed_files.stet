// A file that another program writes, which can be read only as that left it when it closed it.
import file_details
import io
import system
import tasks

// A file that's just been closed can stay open a little longer, in a child that its writer forked
// meanwhile.
const max_wait_for_close = 2s
const poll_interval = 20ms

// How the names begin of the files that were open already when this program started.
const inherited_names: List<Text> = ["/dev/stdin", "/dev/fd/", "/proc/"]

// `closed_as` is how the file looked at a moment when it counted as closed.
pub type ClosedFile { file: io.File, closed_as: io.Stat }

pub data StillBeingWritten { name: Text }

pub StillBeingWritten is Shown {
  fn text(self) -> LogLine { "{@name} is still open for writing" }
}

// Where Linux won't say whether the file is open, it counts as closed once it's unchanged for
// `quiet_time`.
pub fn ClosedFile.open(path: Path, quiet_time: Duration) -> ClosedFile {
  file = file_details.open_regular_file(path)
  closed_as = match own_name(path) {
    some(name) => wait_until_closed(file, name) else wait_until_quiet(file, name, quiet_time)
    none => wait_until_quiet(file, path, quiet_time)
  }

  ClosedFile { file, closed_as }
}

// Returns how the file looked when nobody had it open for writing, or none if Linux won't say.
fn wait_until_closed(file: io.File, name: Path) -> io.Stat? {
  var waited = 0s
  while waited < max_wait_for_close {
    before = file.stat()
    is_open = try io.is_open_for_writing(name)
    after = stat_by_name(file, name, before)
    if not is_open and after == before { return before }
    if tasks.sleep(poll_interval) is not :woke { break }
    waited += poll_interval
  }

  fail StillBeingWritten { name: file.name }
}

// Returns how the file has looked for `quiet_time`, and fails if it changes before that's over.
fn wait_until_quiet(file: io.File, name: Path, quiet_time: Duration) -> io.Stat {
  before = file.stat()
  if tasks.sleep(time_left(quiet_time, before)) is not :woke {
    fail StillBeingWritten { name: file.name }
  }

  if stat_by_name(file, name, before) != before { fail file.error(:changed) }
  before
}

// What Linux says of a name is about whichever file has it now, so this fails if that's another.
fn stat_by_name(file: io.File, name: Path, opened_as: io.Stat) -> io.Stat {
  named = io.stat(name) else fail file.error(:changed)
  if not named.is_same_file(opened_as) { fail file.error(:changed) }
  named
}

// A file that's dated in the future may have changed just now, but no later than that.
fn time_left(quiet_time: Duration, stat: io.Stat) -> Duration {
  age = Clock.now() - stat.modified.moment()
  (quiet_time - age).clamp(0s, quiet_time)
}

// Passes the file on in pieces. They're only the whole file if this succeeds.
pub fn ClosedFile.read_with(self, add: fn([u8]) fails io.Error) {
  @file.read_with(add) catch e {
    @check_unchanged()  // Reading a file that has shrunk only says that it's busy.
    fail e
  }

  @check_unchanged()
}

// Reads a file once it's closed, or at once where Linux won't say. A pipe is read to its end.
pub fn read_text(path: Path) -> Text {
  closed = ClosedFile.open(path, quiet_time: 0s) catch io.Error { reason: :not_file, .. } {
    return io.read_text(path)
  }

  var contents = List<u8>()
  closed.read_with(piece => contents.extend(piece))
  contents.into_text() else fail closed.file.error(:not_utf8)
}

fn ClosedFile.check_unchanged(self) {
  if @file.stat() != @closed_as { fail @file.error(:changed) }
}

// Returns the name by which to ask whether a file is open, since asking that of a link says nothing
// of its target. An inherited file, such as /dev/fd/3, has none: the limits in package.stet allow
// the target of any other link on the command line, but not of that.
fn own_name(path: Path) -> Path? {
  if file_details.metadata(path, false)?.kind is not some(:link) { return path }
  if inherited_names.any(start => path.display().starts_with(start)) { return none }

  // The link may lead to an inherited file in its turn.
  target = system.any_path(io.real_path(path))
  _ = io.stat(target) catch io.Error { reason: :denied, .. } { return none }
  target
}
