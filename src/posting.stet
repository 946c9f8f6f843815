// Puts a scan in the spool as a new letter, unless it has been posted before.
import codec
import file_details
import io
import sha256
import system
import ./closed_files { ClosedFile }
import ./layout { Tray, draft_path, private_mode, scan_mode }
import ./letters { Letter }
import ./marking
import ./office { Office }
import ./rules { Name }

const unnamed_scan = "scan"

// Where Linux won't say whether a scan is open, it counts as closed once it's unchanged this long.
const quiet_time = 5s

// With the id before it, this much of a scan's name fits in the 255 bytes that Linux allows.
const max_kept_name_bytes = 230

// `repeat` is none if this post made the letter.
pub data Posted { id: Text, repeat: Repeat? }

// What a post found of a letter that had been posted before. `now_to` has its addresses, if they're
// no longer the ones that it was posted to.
pub data Repeat { tray: Tray, now_to: List<Name>? }

pub Repeat is Shown {
  fn text(self) -> LogLine {
    "this letter was posted before, and is in {@tray.name}/{@address_note()}"
  }
}

pub data AlreadyOrdinary { repeat: Repeat }

pub AlreadyOrdinary is Shown {
  fn text(self) -> LogLine {
    "it has already gone out as an ordinary letter{@repeat.address_note()}"
  }
}

fn Repeat.address_note(self) -> LogLine {
  addresses = @now_to else return ""
  ", now addressed to {system.unquoted_line(addresses.join(", "))}"
}

// A letter's id is a hash of all that's posted, except whether it's personal. So a scanner that
// can't tell whether its post went through can repeat it, and nobody gets the letter twice.
pub fn post(
  office: Office,
  scan_path: Path,
  scan_name: Str,
  addresses: [Name],
  is_personal: Bool,
) -> Posted {
  // A letter enters the spool only if its id wasn't found in any tray.
  claim before io.Folder.rename_new(_, _, to, _, _) {
    last Office.find(_, id) returned none and to == Tray.spool.path_of(id)
  }

  // If it's to be personal, success means that it was saved as that, or was found to be already.
  claim if is_personal and succeeds {
    (last Letter.save(saved, _) returned _ and saved.is_personal())
      or (Letter.save never called and last Letter.load returned found and found.is_personal())
  }

  // A plain post saves only a new, ordinary letter, so it can't take a mark off.
  claim before Letter.save(saved, _) {
    is_personal or (last Office.find returned none and not saved.is_personal())
  }

  // It says that it's too late only if the mark was refused for that reason.
  claim if fails AlreadyOrdinary(_) {
    any marking.make_personal failed reason { reason is marking.TooLate(_) }
  }

  scan = ClosedFile.open(scan_path, quiet_time)
  intake = office.lock_intake()
  posted = post_by_draft(office, scan, scan_name, addresses, is_personal) catch e {
    // A draft that filled the disk would stop all deliveries. `e` is the failure to report.
    office.top.remove_tree(draft_path) catch _ {}
    fail e
  }

  if is_personal and posted.repeat is some(repeat) {
    folder = office.open_letter(posted.id)

    // A resend holds its letter while it waits for the intake, so waiting for a letter with the
    // intake locked could hang both.
    drop(intake)
    marking.make_personal(folder) catch marking.TooLate(_) { fail AlreadyOrdinary { repeat } }
  }

  posted
}

// Call this with the intake locked.
fn post_by_draft(
  office: Office,
  scan: ClosedFile,
  scan_name: Str,
  addresses: [Name],
  is_personal: Bool,
) -> Posted {
  office.top.remove_tree(draft_path)  // A post that was killed may have left one.
  office.top.make_folders(draft_path, private_mode)
  draft = office.top.subfolder(draft_path)

  var hash = sha256.Sha256.new()
  hash.add("{scan_name}\0{Set.of(addresses).keys().sorted().join(" ")}\0")
  copy_scan(scan, draft, edit hash)
  id = codec.hex(hash.digest()[..10])

  if office.find(id) is some(tray) {
    office.top.sync(Tray.spool.name)  // Whoever posted it may have been killed before this sync.
    office.top.remove_tree(draft_path)
    now_to = other_addresses(office, id, tray, addresses)
    return Posted { id, repeat: Repeat { tray, now_to } }
  }

  letter = Letter.new(file_name_for(id, scan_name), addresses, is_personal)
  draft.rename(unnamed_scan, letter.file_name)
  letter.save(draft)
  office.top.rename_new(draft_path, Tray.spool.path_of(id))
  Posted { id, repeat: none }
}

// Call this with the intake locked, so that no resend is under way.
fn other_addresses(office: Office, id: Str, tray: Tray, posted_to: [Name]) -> List<Name>? {
  // Its folder is what makes the post a repeat, even if the record there is damaged or gone.
  letter = Letter.load(office.open_letter(id)) catch _ { return none }
  addresses = letter.addresses_in(tray)
  if Set.of(addresses) == Set.of(posted_to) { none } else { addresses }
}

// The scan is copied and not linked, since a scanner may write its next page over the same file.
fn copy_scan(scan: ClosedFile, draft: io.Folder, edit hash: sha256.Sha256) {
  copied = draft.create_new(unnamed_scan, none)
  scan.read_with(piece => {
    hash.add(piece)
    copied.add(piece)
  })

  file_details.set_metadata(copied, mode: scan_mode)
  copied.sync()
}

// A long name loses its start, so that it keeps its extension.
fn file_name_for(id: Str, scan_name: Str) -> Text {
  var printable = ""
  for char in scan_name.chars {
    printable.push_char(if char.is_unsafe_to_print() { '_' } else { char })
  }

  "{id}-{printable.last_bytes(max_kept_name_bytes)}"
}

expect file_name_for("1f", "two\nlines.pdf") == "1f-two_lines.pdf"
expect file_name_for("1f", "{"é".repeat(125)}.pdf") == "1f-{"é".repeat(113)}.pdf"
