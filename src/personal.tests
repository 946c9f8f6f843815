// Personal letters, from the command line to the desks.
import server/scenarios { CommandResult, read_file, write_file }
import ./scene {
  bill, current_version, holders, install, mailroom, names_in, post_bill, refusal, succeed, today,
  with_office,
}

// Dora covers for Carl, who'll be back, and Eve for Fred, who won't.
const absences = """
  person ann carl dora eve fred
  role treasurer: carl
  forward carl 2000-01-01..2999-01-17: dora
  forward fred 2000-01-01..: eve
  """

fn with_absences(scene: fn()) {
  with_office(() => {
    install(absences)
    scene()
  })
}

test "the rules that route a letter say whether it's confidential, not those at its post"
    with scenarios {
  with_absences(() => {
    listed = "{absences}\nconfidential treasurer"
    (at_post, at_delivery, holder) = each((absences, listed, "carl"), (listed, absences, "dora"))
    install(at_post)
    id = post_bill("treasurer")
    install(at_delivery)
    expect succeed("deliver") == "{id} delivered to 1 desk\n" and holders() == holder
  })
}

test "a personal letter for someone who isn't coming back returns, with its scan" with scenarios {
  with_absences(() => {
    install("{absences}\nconfidential ann")
    id = post_bill("ann fred")
    expect succeed("deliver") == """
      {id} delivered to 1 desk, and returned to the mailroom
      {id} dead end: fred: away with no last day

      """

    expect holders() == "ann" and read_file("office/returned/{id}/{id}-bill.pdf") == bill
  })
}

type MadePersonal = by_post | by_rules | by_resend

test "a letter stays personal on every later trip, whatever its addresses and the rules"
    with scenarios {
  with_absences(() => {
    made_by = each(MadePersonal.all)
    if made_by is :by_rules { install("{absences}\nconfidential ann") }
    id = post_bill(if made_by is :by_post { "ann nobody --personal" } else { "ann nobody" })
    _ = succeed("deliver")

    install(absences)
    first = if made_by is :by_resend { "fred --personal" } else { "fred" }
    for arguments in [first, "", "treasurer ann"] {
      _ = succeed("resend {id} {arguments}")
      _ = succeed("deliver")
    }

    expect holders() == "ann carl" and names_in("delivered") == [id]
  })
}

test "the receipt shows which trips were personal, and when each person is back" with scenarios {
  with_absences(() => {
    id = post_bill("ann treasurer nobody")
    _ = succeed("deliver")
    expect succeed("resend {id} --personal ann treasurer fred") == "{id} is back in the spool\n"
    _ = succeed("deliver")
    expect holders() == "ann carl dora"
    expect read_file("office/returned/{id}/receipt.txt") == """
      Receipt for {id}-bill.pdf

      Addressed to ann, treasurer, nobody
      Routed on {today()} by rules {current_version()}
        to ann: ann
        to dora: treasurer > carl (away) > dora
        dead end: nobody: no such name
      Outcome: delivered to 2 desks, and returned to the mailroom

      Addressed personally to ann, treasurer, fred
      Routed on {today()} by rules {current_version()}
        to carl: treasurer > carl (back on 2999-01-18)
        already had it: ann
        dead end: fred: away with no last day
      Outcome: delivered to 1 desk, and returned to the mailroom

      """
  })
}

test "an ordinary letter's record is what it was before there were personal ones" with scenarios {
  with_absences(() => {
    id = post_bill("carl")
    write_file(
      "office/spool/{id}/letter.json",
      `{"file_name":"`
        + id
        + `-bill.pdf","addresses":["carl"],"earlier":[`
        + `{"addresses":["ann","zed"],"version":"1f","day":"2026-12-01","desks":[{"via":[],"end":"ann"}],`
        + `"passed_over":[],"dead_ends":[{"route":{"via":[],"end":"zed"},"reason":"unknown_name"}]}]}`,
    )

    expect succeed("deliver") == "{id} delivered to 1 desk\n" and holders() == "dora"
    record = read_file("office/delivered/{id}/letter.json") else panic("there's no record")
    expect not record.contains(each("is_personal", "is_marked", "back_on"))
  })
}

fn posted_before(id: Str, tray: Str) -> CommandResult {
  CommandResult {
    stdout: "{id}\n",
    stderr: "mailroom: this letter was posted before, and is in {tray}/\n",
  }
}

fn too_late() -> CommandResult { refusal("it has already gone out as an ordinary letter") }

test "a letter that's waiting is personal if any of its posts said so" with scenarios {
  with_absences(() => {
    marks = List.filled_by(3, _ => each("", "--personal"))
    id = post_bill("treasurer {marks[0]}")
    for mark in marks[1..] {
      expect mailroom("post bill.pdf treasurer {mark}") == posted_before(id, "spool")
    }

    expect succeed("deliver") == "{id} delivered to 1 desk\n"
    expect holders() == if marks.has("--personal") { "carl" } else { "dora" }
  })
}

type Stage = held_up | delivered | returned | resent

// Posts the bill to the treasurer, and takes it that far. Returns its id, its addresses and its
// tray.
fn letter_at(stage: Stage, mark: Str) -> (Text, Str, Str) {
  addresses = if stage is :delivered { "ann treasurer" } else { "ann treasurer nobody" }
  id = post_bill("{addresses} {mark}")
  if stage is :held_up { write_file("office/desks/ann", "not a folder") }
  _ = mailroom("deliver")
  if stage is :resent { _ = succeed("resend {id}") }
  (id, addresses, if stage is :held_up | :resent { "spool" } else { stage.name })
}

test "once a letter is routed, post --personal changes nothing, and succeeds just if it's personal"
    with scenarios {
  with_absences(() => {
    (mark, line) = each(("", ""), ("--personal", ""), ("", "confidential ann"))
    install("{absences}\n{line}")
    (id, addresses, tray) = letter_at(each(Stage.all), mark)
    record = read_file("office/{tray}/{id}/letter.json") else panic("there's no record")

    // These rules haven't routed it, so they don't count.
    install("{absences}\nconfidential treasurer")
    expect mailroom("post bill.pdf {addresses} --personal")
      == if mark == "" and line == "" { too_late() } else { posted_before(id, tray) }
    expect read_file("office/{tray}/{id}/letter.json") == record and names_in("drafts").is_empty()
  })
}

test "a letter that a resend made personal can be posted again as personal" with scenarios {
  with_absences(() => {
    (id, addresses, _) = letter_at(:returned, "")
    _ = succeed("resend {id} --personal")
    expect mailroom("post bill.pdf {addresses} --personal") == posted_before(id, "spool")
  })
}

test "a payslip that's marked late returns, and then waits for someone who'll be back"
    with scenarios {
  with_office(() => {
    write_file("pay.txt", "Pay for January.\n")
    install("""
      person ann bob carl dora eve
      role treasurer: carl
      department hr: ann bob
      department all: hr treasurer dora
      confidential HR
      forward hr 2000-01-01..2999-12-31: eve
      forward ann 2000-01-01..2999-06-30: dora eve
      forward ann 2999-07-01..2999-07-14: eve
      forward ann 2999-07-16..: eve
      forward carl 2000-01-01..2999-01-31: dora
      forward carl 2999-01-20..: eve
      """)

    expect mailroom("route all --personal --on 2027-01-09") == CommandResult {
      exit_code: 1,
      stdout: """
        all > dora
        all > hr > ann (back on 2999-07-15)
        all > hr > bob
        dead end: all > treasurer > carl: away with no last day

        """,
    }

    expect succeed("route ann hr --on 2027-01-09") == "ann (back on 2999-07-15)\nhr > bob\n"

    id = "d610f49581496bc5db72"
    expect succeed("post pay.txt treasurer") == "{id}\n"
    expect mailroom("post pay.txt treasurer --personal") == posted_before(id, "spool")
    expect succeed("deliver") == """
      {id} delivered to 0 desks, and returned to the mailroom
      {id} dead end: treasurer > carl: away with no last day

      """

    expect succeed("resend {id} ann") == "{id} is back in the spool\n"
    expect succeed("deliver") == "{id} delivered to 1 desk\n" and holders() == "ann"
  })
}
