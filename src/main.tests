// The route command, and opening an office. Each other command has its own test files, which
// README.md lists.
import server/scenarios { CommandResult, run_command }
import ./scene { mailroom, refusal, succeed, with_office }

test "route shows the way to each desk, today or on another day" with scenarios {
  with_office(() => {
    expect succeed("route Sales") == "sales > ann\nsales > export > bob\n"
    expect succeed("route bob --on 2100-01-01") == "bob (away) > ann\n"
    expect mailroom("route ann carl") == CommandResult {
      exit_code: 1,
      stdout: "ann\ndead end: carl: loop with no real recipient, among carl, dora\n",
    }
  })
}

test "route --personal follows no forward" with scenarios {
  with_office(() => {
    expect succeed("route bob --personal --on 2100-01-01") == "bob (back on 2100-01-02)\n"
    expect mailroom("route --personal ann carl")
      == CommandResult { exit_code: 1, stdout: "ann\ndead end: carl: away with no last day\n" }
  })
}

test "a folder that isn't an office is refused" with scenarios {
  with_office(() => {
    expect run_command(". route ann")
      == refusal("this office has no rules yet: install some with `mailroom OFFICE rules`")
  })
}
