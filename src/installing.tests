// Putting rules in force, while their file is unfinished.
import io
import server/scenarios { main_host, write_file }
import ./scene { current_version, mailroom, names_in, refusal, with_office }

const first_lines = "person ann dora\nforward ann 2000-01-01..2999-12-31: dora\n"
const last_line = "confidential ann\n"

test "rules that are still being written are refused" with scenarios {
  with_office(() => {
    before = (current_version(), names_in("rules"))
    main_host().run_function(() => {
      file = io.create_new("next", none)
      file.add(first_lines)
      expect mailroom("rules next") == refusal(`"./next" is still open for writing`)
      file.add(last_line)
    })

    expect (current_version(), names_in("rules")) == before
  })
}

test "rules that define nobody are refused" with scenarios {
  with_office(() => {
    before = (current_version(), names_in("rules"))
    write_file("next", each("", "# The rules for 2027\n", "role treasurer:\ngroup all: treasurer"))
    expect mailroom("rules next") == refusal("the rules file has no person")
    expect (current_version(), names_in("rules")) == before
  })
}
