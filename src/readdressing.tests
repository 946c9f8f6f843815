// Correcting a letter's addresses, from the command line to the desks.
import server/scenarios { CommandResult, move_clock, power_loss, read_file, write_file }
import ./scene {
  company, current_version, holders, install, mailroom, names_in, post_bill, posted_before, refusal,
  succeed, today, unlink, with_office,
}

// Dora covers for Carl, who'll be back.
const cover = """
  person ann bob carl dora
  department sales: ann bob
  role treasurer: carl
  forward carl 2000-01-01..2999-01-17: dora
  """

fn with_cover(scene: fn()) {
  with_office(() => {
    install(cover)
    scene()
  })
}

fn corrected(id: Str, addresses: Str) -> CommandResult {
  CommandResult { stdout: "{id} is now addressed to {addresses}\n" }
}

fn not_in_spool(id: Str) -> CommandResult { refusal("there's no letter {id} in spool/") }

fn under_way(id: Str) -> CommandResult {
  refusal("it's too late to readdress {id}, which is under way")
}

fn record_in(tray: Str, id: Str) -> Text {
  read_file("office/{tray}/{id}/letter.json") else panic("there's no record")
}

test "a bill that was posted to sales goes only to the treasurer, once it's corrected"
    with scenarios {
  with_office(() => {
    write_file("bill.txt", "Please pay 250.\n")
    write_file(
      "rules.txt",
      """
        person ann bob carl dora
        department sales: ann bob
        role treasurer: carl
        forward carl 2000-01-01..: dora

        """,
    )

    id = "e97f54e876795ee298e7"
    expect succeed("rules rules.txt") == "rules e4dd0e642a774979 are in force\n"
    expect succeed("post bill.txt sales") == "{id}\n"
    expect mailroom("readdress {id} tresurer") == corrected(id, "tresurer")
    expect mailroom("readdress {id} Treasurer dora") == corrected(id, "treasurer, dora")

    malformed = mailroom("readdress {id} ann 'no one'")
    expect (malformed.exit_code, malformed.stdout) == (1, "")
    expect malformed.stderr.contains(`"no one" isn't a name`)

    expect mailroom("post bill.txt sales") == posted_before(id, "spool")
    expect succeed("deliver") == "{id} delivered to 1 desk\n"
    expect mailroom("readdress {id} ann") == not_in_spool(id)

    expect holders() == "dora"
      and read_file("office/desks/dora/{id}-bill.txt") == "Please pay 250.\n"
    expect read_file("office/delivered/{id}/receipt.txt") == """
      Receipt for {id}-bill.txt

      Addressed to treasurer, dora
      Routed on {today()} by rules e4dd0e642a774979
        to dora: dora
      Outcome: delivered to 1 desk

      """
  })
}

test "readdress needs an address, and an unknown one returns the letter" with scenarios {
  with_cover(() => {
    id = post_bill("sales")
    record = record_in("spool", id)
    expect mailroom("readdress {id}").exit_code == 2 and record_in("spool", id) == record

    expect mailroom("readdress {id} zed") == corrected(id, "zed")
    expect succeed("deliver")
      == "{id} delivered to 0 desks, and returned to the mailroom\n{id} dead end: zed: no such name\n"
  })
}

test "readdress finds no letter outside the spool, whatever the id" with scenarios {
  with_cover(() => {
    returned = post_bill("nobody")
    _ = succeed("deliver")
    record = record_in("returned", returned)

    expect mailroom("readdress {returned} ann") == not_in_spool(returned)
    odd = mailroom(
      "readdress '{each("", ".", "..", "1f", "f".repeat(256), "../returned/{returned}")}' ann"
    )
    expect odd.exit_code == 1 and odd.stderr.ends_with(" in spool/\n")
    expect record_in("returned", returned) == record and names_in("spool").is_empty()
  })
}

test "a resent letter that's corrected keeps its earlier trip, and reaches nobody twice"
    with scenarios {
  with_cover(() => {
    id = post_bill("ann nobody")
    _ = succeed("deliver")
    unlink("office/desks/ann/{id}-bill.pdf")
    _ = succeed("resend {id} treasurer")
    _ = succeed("readdress {id} sales")

    expect succeed("deliver") == "{id} delivered to 1 desk\n" and holders() == "bob"
    expect read_file("office/delivered/{id}/receipt.txt") == """
      Receipt for {id}-bill.pdf

      Addressed to ann, nobody
      Routed on {today()} by rules {current_version()}
        to ann: ann
        dead end: nobody: no such name
      Outcome: delivered to 1 desk, and returned to the mailroom

      Addressed to sales
      Routed on {today()} by rules {current_version()}
        to bob: sales > bob
        already had it: ann
      Outcome: delivered to 1 desk

      """
  })
}

test "a corrected letter is personal by its mark or its new addresses, and not by its old ones"
    with scenarios {
  with_cover(() => {
    (mark, line, holder) = each(
      ("--personal", "", "carl"),
      ("", "confidential treasurer", "carl"),
      ("", "confidential sales", "dora"),
    )

    install("{cover}\n{line}")
    id = post_bill("sales {mark}")
    _ = succeed("readdress {id} treasurer")
    _ = succeed("deliver")
    expect holders() == holder
  })
}

test "a letter that has reached a desk is refused, and goes on by its plan" with scenarios {
  with_cover(() => {
    id = post_bill("sales")
    write_file("office/desks/bob", "not a folder")
    expect mailroom("deliver").exit_code == 1
    unlink("office/desks/ann/{id}-bill.pdf")

    record = record_in("spool", id)
    expect mailroom("readdress {id} ann treasurer") == under_way(id)
    expect record_in("spool", id) == record

    unlink("office/desks/bob")
    expect succeed("deliver") == "{id} delivered to 2 desks\n" and holders() == "bob"
  })
}

test "a correction that succeeds outlasts a power cut, however the post before it ended"
    with scenarios {
  with_cover(() => {
    _ = simulate(() => mailroom("post bill.pdf sales"))
    [id] = names_in("spool") else return
    _ = succeed("readdress {id} treasurer")

    power_loss()
    expect mailroom("post bill.pdf sales") == posted_before(id, "spool")
    expect succeed("deliver") == "{id} delivered to 1 desk\n" and holders() == "dora"
  })
}
