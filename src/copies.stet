// A letter's copies, from when they're made until they're on their desks.
//
// Each copy is first made as a hard link inside the letter's own folder, and is then renamed onto
// its desk. That one step both delivers the copy and uses it up. So the links that are left say
// exactly who is still waiting, whenever a deliverer died and whatever the recipients have done
// with their mail since. Linking straight onto a desk, and noting that afterward, couldn't tell a
// deleted copy from one that was never made.
import file_changes
import file_details
import io
import ./layout { desk_of, private_mode, scan_mode }
import ./office { Office }
import ./rules { Name }

const waiting = "copies"

// Makes a copy for each person, in place of any from a plan that was dropped or never saved.
pub fn prepare(letter: io.Folder, file_name: Str, people: [Name]) {
  // Everyone gets one, and nobody else does.
  claim if succeeds {
    every person in people {
      (any file_details.make_hard_link_in(_, _, link) returned _ { link == copy_for(person) })
        or any io.Folder.copy_file(_, _, link, _) returned _ { link == copy_for(person) }
    }
  }

  claim before file_details.make_hard_link_in(_, _, link) {
    any person in people { link == copy_for(person) }
  }

  claim before io.Folder.copy_file(_, _, link, _) {
    any person in people { link == copy_for(person) }
  }

  // Each is made from the scan, or from another of them.
  claim before file_details.make_hard_link_in(_, from, _) {
    is_scan_or_copy(from, file_name, people)
  }

  claim before io.Folder.copy_file(_, from, _, _) { is_scan_or_copy(from, file_name, people) }

  // A spare copy of the scan is made read-only, and is synced after that, so its mode is durable
  // too.
  claim if succeeds {
    after io.Folder.copy_file(_, _, spare, _) returned _ { was_made_read_only(letter, spare) }
  }

  claim if succeeds {
    after file_details.set_metadata<io.Folder>(_, spare, _, _, _, _, _) returned _ {
      was_synced(letter, spare)
    }
  }

  // Old copies are cleared away only once the record that has no use for them is durable.
  claim before io.Folder.remove_tree(_, _, _) { was_synced(letter, "") }

  // The copies' names are durable too.
  claim if succeeds {
    last io.Folder.sync(folder, path) returned _ and folder.name == letter.name and path == "copies"
  }

  claim never uses files except [
    file_details.make_hard_link_in,
    file_details.set_metadata,
    io.Folder.copy_file,
    io.Folder.exists,
    io.Folder.make_folders,
    io.Folder.remove_tree,
    io.Folder.sync,
  ]

  if letter.exists(waiting) {
    // Whoever dropped their plan may have died before syncing. If a power cut brought it back
    // without its copies, everyone in it would count as served.
    letter.sync()
    letter.remove_tree(waiting, durable: false)
  }

  letter.make_folders(waiting, private_mode)

  var original: Text = file_name
  for person in people {
    link = copy_for(person)
    file_details.make_hard_link_in(letter, original, link) catch io.Error { reason: :invalid, .. } {
      // The file has all the links that the disk allows, which is 65,000 on ext4.
      letter.copy_file(original, link)
      file_details.set_metadata(letter, link, mode: scan_mode)
      letter.sync(link)
      original = link
    }
  }

  letter.sync(waiting)
}

spec fn is_scan_or_copy(path: Str, file_name: Str, people: [Name]) -> Bool {
  path == file_name or any person in people { path == copy_for(person) }
}

spec fn was_made_read_only(letter: io.Folder, spare: Str) -> Bool {
  any file_details.set_metadata<io.Folder>(folder, path, mode, _, _, _, _) returned _ {
    folder.name == letter.name and path == spare and mode == 0o444
  }
}

spec fn was_synced(letter: io.Folder, name: Str) -> Bool {
  any io.Folder.sync(folder, path) returned _ { folder.name == letter.name and path == name }
}

spec fn was_gone(person: Name) -> Bool {
  any io.Folder.exists(_, path) returned false { path == copy_for(person) }
}

spec fn was_moved(person: Name) -> Bool {
  any move_to_desk(_, _, _, served) returned _ { served == person }
}

// Moves the copies that are still waiting onto their desks. One desk that refuses its copy doesn't
// hold up the others: this returns those failures, and their copies go on waiting.
pub fn hand_over(
  office: Office,
  letter: io.Folder,
  file_name: Str,
  people: [Name],
) -> List<io.Error> {
  // The only way onto a desk is to rename that person's own copy, which can't replace a file.
  claim never uses files except [
    files.read,
    io.Folder.make_folders,
    io.Folder.rename_new,
    io.Folder.remove,
    io.Folder.sync,
    file_changes.sync_reachable,
  ]

  claim before io.Folder.rename_new(_, from, to, _, _) {
    any person in people {
      from == "copies/{person}" and to == "desks/{person}/{file_name}"
    }
  }

  // Nothing is ever removed from a desk.
  claim before io.Folder.remove(_, path, _) {
    path == "copies" or any person in people { path == "copies/{person}" }
  }

  // It looks for the copies in the letter's own folder, and moves them from there into the
  // office's.
  claim before io.Folder.exists(folder, _) { folder.name == letter.name }
  claim before io.Folder.rename_new(folder, _, _, _, into) {
    folder.name == letter.name and into is some(target) and target.name == office.top.name
  }

  // If it reports no failure, every copy that was still waiting has been moved.
  claim if succeeds and result.is_empty() {
    every person in people { was_gone(person) or was_moved(person) }
  }

  // Last of all, each person's desk in the office is synced, whichever run moved their copy there.
  claim if succeeds {
    last file_changes.sync_reachable(root, paths) returned _
      and root.name == office.top.name
      and every person in people { paths.has("desks/{person}") }
  }

  claim before io.Folder.rename_new(_, _, _, _, _) { file_changes.sync_reachable never called }

  // Before any copy is moved, so is the folder that names the desks.
  claim before io.Folder.rename_new(_, _, _, _, _) {
    any io.Folder.sync(folder, path) returned _ {
      folder.name == office.top.name and path == "desks"
    }
  }

  var failures = List<io.Error>(), ready = List<Name>()
  for at, person in people {
    // Unless a desk has refused, nobody whose copy is still waiting has been left out.
    invariant if failures.is_empty() {
      every earlier in people[..at] { was_gone(earlier) or ready.has(earlier) }
    }

    if not letter.exists(copy_for(person)) { continue }
    office.top.make_folders(desk_of(person), private_mode, durable: false) catch e {
      failures.push(e)
      continue
    }

    ready.push(person)
  }

  // A power cut that took a new desk away would take the copy in it too.
  office.top.sync(layout.desks_folder)
  for at, person in ready {
    invariant if failures.is_empty() {
      (every other in people { was_gone(other) or ready.has(other) })
        and every earlier in ready[..at] { was_moved(earlier) }
    }

    move_to_desk(office, letter, file_name, person) catch e { failures.push(e) }
  }

  // This includes the desks that an earlier run served, since it may have died before its sync.
  file_changes.sync_reachable(office.top, people.map(person => desk_of(person)))
  letter.sync(waiting)
  if failures.is_empty() { letter.remove(waiting) }
  failures
}

spec fn was_seen_waiting(letter: io.Folder, person: Name) -> Bool {
  any io.Folder.stat(folder, path) returned some(_) {
    folder.name == letter.name and path == "copies/{person}"
  }
}

spec fn was_seen_missing(letter: io.Folder, person: Name) -> Bool {
  any io.Folder.stat(folder, path) returned none {
    folder.name == letter.name and path == "copies/{person}"
  }
}

// Whether any of these people, for whom copies were made, has had theirs.
pub fn has_any_gone_out(office: Office, letter: io.Folder, file_name: Str, people: [Name]) -> Bool {
  // It says no only if it saw each one's copy still waiting in the letter's folder.
  claim if succeeds and not result {
    every person in people { was_seen_waiting(letter, person) }
  }

  // It says yes only if it found a copy missing there, or on its desk too.
  claim if succeeds and result {
    (any person in people { was_seen_missing(letter, person) }) or last is_same_file returned true
  }

  for person in people {
    waiting_copy = letter.stat(copy_for(person))
    if waiting_copy is none { return true }

    // A power cut may have left it with both of its names, as in `move_to_desk`. A desk that's
    // closed or is a link is just one that refuses its copy.
    on_desk = office.top.stat("{desk_of(person)}/{file_name}") catch io.Error { reason: :denied
        | :link, .. } {
      none
    }

    if is_same_file(waiting_copy, on_desk) { return true }
  }

  false
}

fn copy_for(person: Name) -> Text { "{waiting}/{person}" }

fn move_to_desk(office: Office, letter: io.Folder, file_name: Str, person: Name) {
  // It succeeds only if it renamed the copy, or found that very file on the desk.
  claim if succeeds {
    io.Folder.rename_new returned _ or is_same_file returned true
  }

  // A copy is removed only once that file is durably on the desk.
  claim before io.Folder.remove(_, _, _) {
    is_same_file returned true
      and any io.Folder.sync(_, path) returned _ { path == desk_of(person) }
  }

  (from, to) = (copy_for(person), "{desk_of(person)}/{file_name}")
  letter.rename_new(from, to, durable: false, into: office.top) catch e {
    // On a disk with no journal, a power cut can leave a renamed file with both of its names.
    if not (e.reason is :exists and is_same_file(letter.stat(from), office.top.stat(to))) {
      fail office.top.error(to, e.reason)  // `e` may name the copy, which mustn't be tidied away.
    }

    office.top.sync(desk_of(person))
    letter.remove(from)
  }
}

fn is_same_file(first: io.Stat?, second: io.Stat?) -> Bool {
  claim result
    == ((first, second) is (some(one), some(other))
      and one.device == other.device
      and one.inode == other.inode)

  (first, second) is (some(one), some(other)) and one.is_same_file(other)
}
