// The rules command: which files it refuses, and how it puts the others in force.
import file_details
import io
import tasks
import server/scenarios {
  check_all_or_nothing, main_host, read_file, run_command, wait, write_file,
}
import ./scene {
  company, current_version, install, mailroom, names_in, refusal, stall, succeed, with_office,
}

test "rules with a mistake leave the old ones in force" with scenarios {
  with_office(() => {
    write_file("typo", "person ann\nrole sales: anne")
    expect mailroom("rules typo") == refusal(`line 2: "anne" isn't defined`)
    expect succeed("route export") == "export > ann\nexport > bob\n"
  })
}

test "each version of the rules is kept, and can't be edited unnoticed" with scenarios {
  with_office(() => {
    first = current_version()
    install("person zed")
    expect read_file("office/rules/{first}.txt") == company

    second = current_version()
    write_file("office/rules/{second}.txt", "person ann")
    expect mailroom("route ann")
      == refusal("rules {second} were edited in place: install them with `mailroom OFFICE rules`")
  })
}

test "whatever fails, the old rules or the new ones are in force" with scenarios {
  with_office(() => {
    write_file("next", "person zed\ngroup sales: zed")
    check_all_or_nothing("office rules next", reads: ["office route sales"])
  })
}

const first_lines = "person ann dora\nforward ann 2000-01-01..2999-12-31: dora\n"
const last_line = "confidential ann\n"

test "rules that are still being written are refused" with scenarios {
  with_office(() => {
    before = (current_version(), names_in("rules"))
    main_host().run_function(() => {
      file = io.create_new("next", none)
      file.add(first_lines)
      expect mailroom("rules next") == refusal(`"./next" is still open for writing`)
      file.add(last_line)
    })

    expect (current_version(), names_in("rules")) == before
  })
}

test "rules that define nobody are refused" with scenarios {
  with_office(() => {
    before = (current_version(), names_in("rules"))
    write_file("next", each("", "# The rules for 2027\n", "role treasurer:\ngroup all: treasurer"))
    expect mailroom("rules next") == refusal("the rules file has no person")
    expect (current_version(), names_in("rules")) == before
  })
}

fn rules_in_force() -> Text? { read_file("office/rules/{current_version()}.txt") }

test "whenever an editor starts on the file, only finished rules are put in force" with scenarios {
  with_office(() => {
    before = rules_in_force()
    write_file("next", "person zed\n")
    main_host().run_function(() => file_details.make_symlink("next", "latest"))
    name = each("next", "latest")
    (result, was_edited) = stall("rules ./{name}", () => main_host().run_function(() => {
      file = io.open_to_write("next")
      file.resize(0)
      file.add(first_lines)
      wait(20s)  // The stall ends in this time, and so does the command.
      file.add(last_line)
      true
    }))

    if result.exit_code == 0 {
      expect rules_in_force() == "person zed\n"
    } else {
      expect was_edited == true and rules_in_force() == before
      expect result == refusal(`"./` + name + `" is still open for writing`)
        or result == refusal(`"./` + name + `": it has changed since it was read`)
    }
  })
}

test "rules waits two seconds for its file to be closed, and then takes all of it" with scenarios {
  with_office(() => {
    before = rules_in_force()
    pause = each(0s, 1s, 1.9s, 2.5s)
    write_file("next", first_lines)
    (_, result) = main_host().run_function(
      () => tasks.all(
        () => {
          file = io.open_to_write("next")
          wait(pause)
          file.add(last_line)
        },
        () => mailroom("rules next"),
      )
    )

    expect (result.exit_code, rules_in_force())
      == if pause < 2s { (0, first_lines + last_line) } else { (1, before) }
  })
}

test "rules takes its file at once where Linux can't tell whether it's open" with scenarios {
  with_office(() => {
    write_file("next", first_lines)
    main_host().run_function(() => file_details.chown("next", 2000, none))
    main_host().edit_disk(disk => { disk.user = 1000 })
    taken = main_host().run_function(() => {
      started = Clock.now()
      _ = succeed("rules next")
      Clock.now() - started
    })

    expect taken < 200ms and rules_in_force() == first_lines
  })
}

test "a file that's refused makes no office" with scenarios {
  with_office(() => {
    main_host().run_function(() => {
      _file = io.open_to_write("company")
      io.save("empty", "")
      io.save("latin1", concat(["person ann # Zo", [u8(0xeb)]]))
      expect run_command("new rules {each("company", "empty", "latin1")}").exit_code == 1
      expect not io.exists("new")
    })
  })
}

test "rules with no person that are in force already still load" with scenarios {
  with_office(() => {
    write_file("office/rules/e3b0c44298fc1c14.txt", "")
    write_file("office/rules/current", "e3b0c44298fc1c14\n")
    expect mailroom("route ann").stdout == "dead end: ann: no such name\n"
  })
}
