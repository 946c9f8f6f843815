// These tests run the real main on a simulated machine.
import server/scenarios { CommandResult, check_all_or_nothing, read_file, run_command, write_file }

const company = """
  person ann bob carl dora
  department sales: ann export
  department export: ann bob
  role treasurer:
  forward carl 2000-01-01..: dora
  forward dora 2000-01-01..: carl
  forward bob 2100-01-01: ann
  """

// Runs a scene in an office that has the company's rules.
fn with_office(scene: fn()) {
  scenarios.run(main, autostart: false, files: [("company", company)], () => {
    _ = succeed("rules company")
    scene()
  })
}

fn mailroom(arguments: Str) -> CommandResult { run_command("office {arguments}") }

// Runs a command that has to succeed, and returns what it printed.
fn succeed(arguments: Str) -> Text {
  result = mailroom(arguments)
  expect (result.exit_code, result.stderr) == (0, "")
  result.stdout
}

fn refusal(message: Str) -> CommandResult {
  CommandResult { exit_code: 1, stderr: "mailroom: {message}\n" }
}

fn install(text: Str) {
  write_file("new-rules", text)
  _ = succeed("rules new-rules")
}

fn current_version() -> Text {
  (read_file("office/rules/current") else panic("no rules")).trim()
}

test "route shows the way to each desk, today or on another day" with scenarios {
  with_office(() => {
    expect succeed("route Sales") == "sales > ann\nsales > export > bob\n"
    expect succeed("route bob --on 2100-01-01") == "bob (away) > ann\n"
    expect mailroom("route ann carl") == CommandResult {
      exit_code: 1,
      stdout: "ann\ndead end: carl: loop with no real recipient, among carl, dora\n",
    }
  })
}

test "rules with a mistake leave the old ones in force" with scenarios {
  with_office(() => {
    write_file("typo", "person ann\nrole sales: anne")
    expect mailroom("rules typo") == refusal(`line 2: "anne" isn't defined`)
    expect succeed("route export") == "export > ann\nexport > bob\n"
  })
}

test "each version of the rules is kept, and can't be edited unnoticed" with scenarios {
  with_office(() => {
    first = current_version()
    install("person zed")
    expect read_file("office/rules/{first}.txt") == company

    second = current_version()
    write_file("office/rules/{second}.txt", "person ann")
    expect mailroom("route ann")
      == refusal("rules {second} were edited in place: install them with `mailroom rules`")
  })
}

test "a folder that isn't an office is refused" with scenarios {
  with_office(() => {
    expect run_command(". route ann")
      == refusal("this office has no rules yet: install some with `mailroom rules`")
  })
}

test "whatever fails, the old rules or the new ones are in force" with scenarios {
  with_office(() => {
    write_file("next", "person zed\ngroup sales: zed")
    check_all_or_nothing("office rules next", reads: ["office route sales"])
  })
}
