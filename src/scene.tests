// Helpers for the tests that run the real main on a simulated machine.
import file_details
import io
import sim
import time { Date }
import server/scenarios { CommandResult, main_host, read_file, run_command, wait, write_file }
import ./calendar
import ./main as tool

pub const company = """
  person ann bob carl dora
  department sales: ann export
  department export: ann bob
  role treasurer:
  forward carl 2000-01-01..: dora
  forward dora 2000-01-01..: carl
  forward bob 2100-01-01: ann
  """

// Dora covers for Carl, who'll be back, and Eve for Fred, who won't.
pub const cover = """
  person ann bob carl dora eve fred
  department sales: ann bob
  role treasurer: carl
  forward carl 2000-01-01..2999-01-17: dora
  forward fred 2000-01-01..: eve
  """

pub const treasurer_on_a_loop = """
  person ann bob carl dora eve
  department sales: ann bob
  role treasurer: carl
  forward carl 2000-01-01..: dora
  forward dora 2000-01-01..: carl
  """

pub const treasurer_loop =
  "dead end: treasurer > carl: loop with no real recipient, among carl, dora"

pub const bill = "Please pay 100."

const max_file_operations = 150

// Runs a scene in an office that has the company's rules.
pub fn with_office(scene: fn()) {
  scenarios.run(
    tool.main,
    autostart: false,
    files: [("company", company), ("bill.pdf", bill)],
    () => {
      _ = succeed("rules company")
      scene()
    },
  )
}

// The same, with the rules in `cover`.
pub fn with_cover(scene: fn()) {
  with_office(() => {
    install(cover)
    scene()
  })
}

pub fn mailroom(arguments: Str) -> CommandResult { run_command("office {arguments}") }

// Runs a command that has to succeed, and returns what it printed.
pub fn succeed(arguments: Str) -> Text {
  result = mailroom(arguments)
  expect (result.exit_code, result.stderr) == (0, "")
  result.stdout
}

// Runs a command that stalls before one of its file operations, each in turn, while `meanwhile`
// runs. The second result is none if the command ended first. If `meanwhile` waits for a lock that
// the command holds, the stall ends after ten seconds.
pub fn stall<T>(arguments: Str, meanwhile: concurrent fn() -> T) -> (CommandResult, T?) {
  operation = each(1..=max_file_operations)
  (result, interlude) =
    sim.pause_at_file_operation(operation, 10s, () => mailroom(arguments), _ => meanwhile())

  if operation == max_file_operations { expect interlude is none }  // So none was left out.
  (result, interlude)
}

// Runs a command while one of its calls to the disk fails, each in turn. It has to make fewer than
// `max_calls`.
pub fn with_failing_call(arguments: Str, max_calls: Size) -> CommandResult {
  calls_that_work = each(0..=max_calls)
  main_host().edit_disk(disk => { disk.failing_calls = [calls_that_work] })
  result = mailroom(arguments)
  unused = main_host().edit_disk(disk => replace(edit disk.failing_calls, []))

  if calls_that_work == max_calls { expect not unused.is_empty() }  // So none was left out.
  result
}

// Stet's locks log a line when they've waited for long, as they do behind a stalled command.
fn without_lock_note(result: CommandResult) -> CommandResult {
  lines = result.stderr.lines().filter(line => not line.starts_with("waiting for the lock on "))
  CommandResult { ..result, stderr: lines.map(line => "{line}\n").join("") }
}

// Runs two commands, either of which stalls at any point while the other runs. If the stalled one
// ends before that point, the other runs after it.
pub fn overlap(one: Str, other: Str) -> (CommandResult, CommandResult) {
  is_swapped = each(false, true)
  (first, second) = if is_swapped { (other, one) } else { (one, other) }
  (stalled, interlude) = stall(first, () => mailroom(second))
  meanwhile = without_lock_note(interlude else mailroom(second))
  if is_swapped { (meanwhile, stalled) } else { (stalled, meanwhile) }
}

pub fn posted_before(id: Str, tray: Str, now_to: Str = "") -> CommandResult {
  note = if now_to == "" { "" } else { ", now addressed to {now_to}" }
  CommandResult {
    stdout: "{id}\n",
    stderr: "mailroom: this letter was posted before, and is in {tray}/{note}\n",
  }
}

pub fn corrected(id: Str, addresses: Str) -> CommandResult {
  CommandResult { stdout: "{id} is now addressed to {addresses}\n" }
}

pub fn refusal(message: Str) -> CommandResult {
  CommandResult { exit_code: 1, stderr: "mailroom: {message}\n" }
}

pub fn install(text: Str) {
  write_file("new-rules", text)
  _ = succeed("rules new-rules")
}

pub fn current_version() -> Text {
  (read_file("office/rules/current") else panic("no rules")).trim()
}

// Posts the bill, and returns its id.
pub fn post_bill(addresses: Str) -> Text { succeed("post bill.pdf {addresses}").trim() }

// How far a letter has got, and the tray that it's then in.
pub table Stage      | tray: Str {
  posted             | "spool"
  held_up            | "spool"
  delivered          | "delivered"
  returned           | "returned"
  resent             | "spool"
  resent_and_held_up | "spool"
}

// Posts the bill, takes it that far, and returns its id. The addresses have to suit the stage: it
// returns only for a dead end, and it's Ann's desk that holds it up. That's then mended.
pub fn bill_at(stage: Stage, addresses: Str, resent_to: Str = "") -> Text {
  id = post_bill(addresses)
  if stage is not :posted | :held_up { _ = succeed("deliver") }
  if stage is :resent | :resent_and_held_up { _ = succeed("resend {id} {resent_to}") }
  if stage is :held_up | :resent_and_held_up {
    block_desk("ann")
    expect mailroom("deliver").exit_code == 1
    unblock_desk("ann")
  }

  expect names_in(stage.tray).has(id)
  id
}

// The names in one of the office's folders, which counts as empty if it's missing.
pub fn names_in(folder: Str) -> List<Text> {
  main_host().run_function(() => {
    io.Folder.open_to_read("office").list_names(folder) catch e {
      expect e.reason is :missing
      []
    }
  })
}

// Everyone with mail on their desk, once for each file there.
pub fn holders() -> Text {
  names_in("desks").flat_map(person => names_in("desks/{person}").map(_ => copy person)).join(" ")
}

// The scene's own `remove_file` misses all but one of a hard-linked file's names.
pub fn unlink(path: Str) {
  main_host().run_function(() => io.Folder.open_to_edit(".").remove(path))
}

fn make_desk(person: Str, mode: Int) {
  main_host().run_function(() => {
    io.make_folders("office/desks/{person}")
    file_details.chmod("office/desks/{person}", mode)
  })
}

pub type DeskFault = read_only | closed | file | link | name_taken

// Has a desk refuse the bills that are in the spool. A link leads to Bob's desk.
pub fn block_desk(person: Str, fault: DeskFault = :file) {
  desk = "office/desks/{person}"
  match fault {
    :read_only => make_desk(person, 0o550)
    :closed => make_desk(person, 0o000)
    :file => write_file(desk, "not a folder")
    :link =>
      main_host().run_function(() => file_details.make_symlink("bob", "office/desks/{person}"))
    :name_taken => for id in names_in("spool") { write_file("{desk}/{id}-bill.pdf", "Their own") }
  }
}

// Mends a desk that's blocked by a file.
pub fn unblock_desk(person: Str) { unlink("office/desks/{person}") }

// Holds a letter in the spool as another deliverer would, for long enough that each watcher sees
// it.
pub fn hold_letter(id: Str) {
  main_host().run_function(() => {
    _held = io.Folder.open_to_edit("office").subfolder("spool/{id}").lock()
    wait(6s)
  })
}

// The lines for a letter's dead ends, going by what `route` shows for its addresses.
pub fn dead_end_lines(id: Str, addresses: Str) -> Text {
  shown = mailroom("route {addresses}").stdout
  shown.lines().filter(line => line.starts_with("dead end")).map(line => "{id} {line}\n").join("")
}

pub fn today() -> Date { main_host().run_function(() => calendar.today()) }
