// These tests run the real main on a simulated machine.
import io
import server/scenarios {
  check_concurrent, main_host, CommandResult, check_all_or_nothing, read_file, run_command,
  write_file,
}

const company = """
  person ann bob carl dora
  department sales: ann export
  department export: ann bob
  role treasurer:
  forward carl 2000-01-01..: dora
  forward dora 2000-01-01..: carl
  forward bob 2100-01-01: ann
  """

const bill = "Please pay 100."

// Runs a scene in an office that has the company's rules.
fn with_office(scene: fn()) {
  scenarios.run(main, autostart: false, files: [("company", company), ("bill.pdf", bill)], () => {
    _ = succeed("rules company")
    scene()
  })
}

fn mailroom(arguments: Str) -> CommandResult { run_command("office {arguments}") }

// Runs a command that has to succeed, and returns what it printed.
fn succeed(arguments: Str) -> Text {
  result = mailroom(arguments)
  expect (result.exit_code, result.stderr) == (0, "")
  result.stdout
}

fn refusal(message: Str) -> CommandResult {
  CommandResult { exit_code: 1, stderr: "mailroom: {message}\n" }
}

fn install(text: Str) {
  write_file("new-rules", text)
  _ = succeed("rules new-rules")
}

fn current_version() -> Text {
  (read_file("office/rules/current") else panic("no rules")).trim()
}

test "route shows the way to each desk, today or on another day" with scenarios {
  with_office(() => {
    expect succeed("route Sales") == "sales > ann\nsales > export > bob\n"
    expect succeed("route bob --on 2100-01-01") == "bob (away) > ann\n"
    expect mailroom("route ann carl") == CommandResult {
      exit_code: 1,
      stdout: "ann\ndead end: carl: loop with no real recipient, among carl, dora\n",
    }
  })
}

test "rules with a mistake leave the old ones in force" with scenarios {
  with_office(() => {
    write_file("typo", "person ann\nrole sales: anne")
    expect mailroom("rules typo") == refusal(`line 2: "anne" isn't defined`)
    expect succeed("route export") == "export > ann\nexport > bob\n"
  })
}

test "each version of the rules is kept, and can't be edited unnoticed" with scenarios {
  with_office(() => {
    first = current_version()
    install("person zed")
    expect read_file("office/rules/{first}.txt") == company

    second = current_version()
    write_file("office/rules/{second}.txt", "person ann")
    expect mailroom("route ann")
      == refusal("rules {second} were edited in place: install them with `mailroom OFFICE rules`")
  })
}

test "a folder that isn't an office is refused" with scenarios {
  with_office(() => {
    expect run_command(". route ann")
      == refusal("this office has no rules yet: install some with `mailroom OFFICE rules`")
  })
}

test "whatever fails, the old rules or the new ones are in force" with scenarios {
  with_office(() => {
    write_file("next", "person zed\ngroup sales: zed")
    check_all_or_nothing("office rules next", reads: ["office route sales"])
  })
}

// Posts the bill, and returns its id.
fn post_bill(addresses: Str) -> Text { succeed("post bill.pdf {addresses}").trim() }

// The names in one of the office's folders, which counts as empty if it's missing.
fn names_in(folder: Str) -> List<Text> {
  main_host().run_function(() => {
    io.Folder.open_to_read("office").list_names(folder) catch e {
      expect e.reason is :missing
      []
    }
  })
}

test "a posted letter is in the spool, whatever happens to the scanner's file" with scenarios {
  with_office(() => {
    id = post_bill("sales")
    write_file("bill.pdf", "the next page")
    expect names_in("spool") == [id]
    expect read_file("office/spool/{id}/{id}-bill.pdf") == bill
  })
}

test "the same post is one letter, and any difference makes another" with scenarios {
  with_office(() => {
    id = post_bill("ann bob")
    expect mailroom("post ./bill.pdf Bob ann bob") == CommandResult {
      stdout: "{id}\n",
      stderr: "mailroom: this letter was posted before, and is in spool/\n",
    }

    _ = post_bill("ann")
    write_file("other.pdf", bill)
    _ = succeed("post other.pdf ann")
    write_file("bill.pdf", "Please pay 200.")
    _ = post_bill("ann")
    expect names_in("spool").size == 4 and names_in("drafts").is_empty()
  })
}

test "a post with no scan, no address or a malformed one is refused" with scenarios {
  with_office(() => {
    expect mailroom("post gone.pdf ann") == refusal(`"./gone.pdf": no such file or folder`)
    expect mailroom("post bill.pdf").exit_code == 2
    expect mailroom("post bill.pdf ../ann").stderr.contains("isn't a name")
    expect names_in("spool").is_empty()
  })
}

test "two scanners can post at once, even the same letter" with scenarios {
  with_office(() => {
    check_concurrent("office post bill.pdf ann", "office post bill.pdf {each("ann", "bob")}")
  })
}
