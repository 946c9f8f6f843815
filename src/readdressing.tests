// Correcting a letter's addresses, from the command line to the desks.
import file_details
import io
import tasks
import server/scenarios {
  CommandResult, main_host, move_clock, power_loss, read_file, start_command, wait, write_file,
}
import ./scene {
  DeskFault, Stage, bill, bill_at, block_desk, corrected, cover, current_version, holders, install,
  mailroom, names_in, overlap, post_bill, posted_before, refusal, stall, succeed, today,
  unblock_desk, unlink, with_cover, with_office,
}

fn not_in_spool(id: Str) -> CommandResult { refusal("there's no letter {id} in spool/") }

fn under_way(id: Str) -> CommandResult {
  refusal("it's too late to readdress {id}, which has already reached a desk")
}

fn record_in(tray: Str, id: Str) -> Text {
  read_file("office/{tray}/{id}/letter.json") else panic("there's no record")
}

test "a bill that was posted to sales goes only to the treasurer, once it's corrected"
    with scenarios {
  with_office(() => {
    write_file("bill.txt", "Please pay 250.\n")
    write_file(
      "rules.txt",
      """
        person ann bob carl dora
        department sales: ann bob
        role treasurer: carl
        forward carl 2000-01-01..: dora

        """,
    )

    id = "e97f54e876795ee298e7"
    expect succeed("rules rules.txt") == "rules e4dd0e642a774979 are in force\n"
    expect succeed("post bill.txt sales") == "{id}\n"
    expect mailroom("readdress {id} tresurer") == corrected(id, "tresurer")
    expect mailroom("readdress {id} Treasurer dora") == corrected(id, "treasurer, dora")

    malformed = mailroom("readdress {id} ann 'no one'")
    expect (malformed.exit_code, malformed.stdout) == (1, "")
    expect malformed.stderr.contains(`"no one" isn't a name`)

    expect mailroom("post bill.txt sales") == posted_before(id, "spool", now_to: "treasurer, dora")
    expect succeed("deliver") == "{id} delivered to 1 desk\n"
    expect mailroom("readdress {id} ann") == not_in_spool(id)

    expect holders() == "dora"
      and read_file("office/desks/dora/{id}-bill.txt") == "Please pay 250.\n"
    expect read_file("office/delivered/{id}/receipt.txt") == """
      Receipt for {id}-bill.txt

      Addressed to treasurer, dora
      Routed on {today()} by rules e4dd0e642a774979
        to dora: dora
      Outcome: delivered to 1 desk

      """
  })
}

test "readdress needs an address, and an unknown one returns the letter" with scenarios {
  with_cover(() => {
    id = post_bill("sales")
    record = record_in("spool", id)
    expect mailroom("readdress {id}").exit_code == 2 and record_in("spool", id) == record

    expect mailroom("readdress {id} zed") == corrected(id, "zed")
    expect succeed("deliver")
      == "{id} delivered to 0 desks, and returned to the mailroom\n{id} dead end: zed: no such name\n"
  })
}

test "readdress finds no letter outside the spool, whatever the id" with scenarios {
  with_cover(() => {
    returned = post_bill("nobody")
    _ = succeed("deliver")
    record = record_in("returned", returned)

    expect mailroom("readdress {returned} ann") == not_in_spool(returned)
    odd = mailroom(
      "readdress '{each("", ".", "..", "1f", "f".repeat(256), "../returned/{returned}")}' ann"
    )
    expect odd.exit_code == 1 and odd.stderr.ends_with(" in spool/\n")
    expect record_in("returned", returned) == record and names_in("spool").is_empty()
  })
}

test "a resent letter that's corrected keeps its earlier trip, and reaches nobody twice"
    with scenarios {
  with_cover(() => {
    id = post_bill("ann nobody")
    _ = succeed("deliver")
    unlink("office/desks/ann/{id}-bill.pdf")
    _ = succeed("resend {id} treasurer")
    _ = succeed("readdress {id} sales")

    expect succeed("deliver") == "{id} delivered to 1 desk\n" and holders() == "bob"
    expect read_file("office/delivered/{id}/receipt.txt") == """
      Receipt for {id}-bill.pdf

      Addressed to ann, nobody
      Routed on {today()} by rules {current_version()}
        to ann: ann
        dead end: nobody: no such name
      Outcome: delivered to 1 desk, and returned to the mailroom

      Addressed to sales
      Routed on {today()} by rules {current_version()}
        to bob: sales > bob
        already had it: ann
      Outcome: delivered to 1 desk

      """
  })
}

test "a corrected letter is personal by its mark or its new addresses, and not by its old ones"
    with scenarios {
  with_cover(() => {
    (mark, line, holder) = each(
      ("--personal", "", "carl"),
      ("", "confidential treasurer", "carl"),
      ("", "confidential sales", "dora"),
    )

    install("{cover}\n{line}")
    id = post_bill("sales {mark}")
    _ = succeed("readdress {id} treasurer")
    _ = succeed("deliver")
    expect holders() == holder
  })
}

test "a letter that has reached a desk is refused, and goes on by its plan" with scenarios {
  with_cover(() => {
    id = post_bill("sales")
    block_desk("bob")
    expect mailroom("deliver").exit_code == 1
    unlink("office/desks/ann/{id}-bill.pdf")

    record = record_in("spool", id)
    expect mailroom("readdress {id} ann treasurer") == under_way(id)
    expect record_in("spool", id) == record

    unblock_desk("bob")
    expect succeed("deliver") == "{id} delivered to 2 desks\n" and holders() == "bob"
  })
}

test "a held-up letter that has reached nobody is routed afresh, by the next rules and day"
    with scenarios {
  with_cover(() => {
    id = post_bill("ann nobody")
    block_desk("ann", each(DeskFault.all))
    expect mailroom("deliver").exit_code == 1
    expect mailroom("readdress {id} treasurer") == corrected(id, "treasurer")

    install("person ann bob\nrole treasurer: bob")
    move_clock(48h)
    expect succeed("deliver") == "{id} delivered to 1 desk\n"
    expect read_file("office/desks/bob/{id}-bill.pdf") == bill
    expect names_in("delivered/{id}") == ["letter.json", "receipt.txt"]
    expect read_file("office/delivered/{id}/receipt.txt") == """
      Receipt for {id}-bill.pdf

      Addressed to treasurer
      Routed on {today()} by rules {current_version()}
        to bob: treasurer > bob
      Outcome: delivered to 1 desk

      """
  })
}

test "someone who was still waiting gets their copy by the new addresses" with scenarios {
  with_cover(() => {
    id = bill_at(:held_up, "ann")
    _ = succeed("readdress {id} sales")
    expect succeed("deliver") == "{id} delivered to 2 desks\n" and holders() == "ann bob"
  })
}

test "a watcher takes a held-up letter once it's corrected" with scenarios {
  with_cover(() => {
    id = post_bill("ann")
    block_desk("ann")
    watcher = start_command("office deliver --watch")
    wait(1s)
    _ = succeed("readdress {id} bob")
    wait(5s)
    expect watcher.stdout() == "{id} delivered to 1 desk\n" and names_in("desks/bob").size == 1
    watcher.signal(:kill)
  })
}

test "a letter stays personal when the plan that made it so is dropped" with scenarios {
  with_cover(() => {
    install("{cover}\nconfidential ann")
    id = bill_at(:held_up, "ann")
    for addresses in ["bob", "treasurer"] { _ = succeed("readdress {id} {addresses}") }

    install(cover)
    expect succeed("deliver") == "{id} delivered to 1 desk\n" and holders() == "carl"
  })
}

test "a copy that a power cut left under both of its names has gone out" with scenarios {
  with_cover(() => {
    id = bill_at(:held_up, "ann")
    main_host().run_function(() => {
      top = io.Folder.open_to_edit("office")
      top.make_folders("desks/ann")
      file_details.make_hard_link_in(top, "spool/{id}/copies/ann", "desks/ann/{id}-bill.pdf")
    })

    expect mailroom("readdress {id} bob") == under_way(id)
  })
}

test "however a deliverer ended, readdress succeeds just if nobody has a copy" with scenarios {
  set_time_limit(120s)
  with_cover(() => {
    id = post_bill("sales")
    _ = simulate(except: [:power_loss], () => mailroom("deliver"))
    (early, is_in_spool) = (holders(), names_in("spool") == [id])
    result = mailroom("readdress {id} ann treasurer")

    _ = succeed("deliver")
    expect (result, holders())
      == if early == "" {
        (corrected(id, "ann, treasurer"), "ann dora")
      } else {
        (if is_in_spool { under_way(id) } else { not_in_spool(id) }, "ann bob")
      }
  })
}

test "whatever fails in a correction and the next delivery, the letter goes whole to one set of addresses"
    with scenarios {
  set_time_limit(120s)
  with_cover(() => {
    id = bill_at(:held_up, "ann")
    result = simulate(() => {
      first = mailroom("readdress {id} treasurer")
      _ = mailroom("deliver")
      first
    })

    power_loss()
    _ = succeed("deliver")
    expect names_in("delivered") == [id]
    if result.exit_code == 0 or holders() != "ann" { expect holders() == "dora" }
  })
}

test "a correction that succeeds outlasts a power cut, however the post before it ended"
    with scenarios {
  with_cover(() => {
    _ = simulate(() => mailroom("post bill.pdf sales"))
    [id] = names_in("spool") else return
    _ = succeed("readdress {id} treasurer")

    power_loss()
    expect mailroom("post bill.pdf sales") == posted_before(id, "spool", now_to: "treasurer")
    expect succeed("deliver") == "{id} delivered to 1 desk\n" and holders() == "dora"
  })
}

test "a power cut can't bring a dropped plan back without its copies" with scenarios {
  set_time_limit(120s)
  with_cover(() => {
    id = bill_at(:held_up, "ann")

    // This is what a readdress leaves if it's killed just before its last sync.
    main_host().run_function(() => {
      letter = io.Folder.open_to_edit("office/spool/{id}")
      letter.save("next", `{"file_name":"` + id + `-bill.pdf","addresses":["treasurer"]}`)
      letter.rename("next", "letter.json", durable: false)
    })

    _ = simulate(() => mailroom("deliver"))
    _ = succeed("deliver")
    expect holders() is "ann" | "dora"
  })
}

test "however a correction and a deliverer overlap, readdress's answer says who gets the letter"
    with scenarios {
  set_time_limit(120s)
  with_cover(() => {
    id = if each(false, true) { bill_at(:held_up, "ann") } else { post_bill("ann") }
    (result, delivered) = overlap("readdress {id} treasurer", "deliver")
    expect (delivered.exit_code, delivered.stderr) == (0, "")

    _ = succeed("deliver")
    expect (result, holders())
      == if result.exit_code == 0 {
        (corrected(id, "treasurer"), "dora")
      } else {
        (not_in_spool(id), "ann")
      }
  })
}

test "a correction that waits for a deliverer sees the copies that went out meanwhile"
    with scenarios {
  with_cover(() => {
    id = post_bill("sales")
    block_desk("ann")
    (result, _) = overlap("readdress {id} bob treasurer", "deliver")

    unblock_desk("ann")
    _ = succeed("deliver")
    expect (result, holders())
      == if result.exit_code == 0 {
        (corrected(id, "bob, treasurer"), "bob dora")
      } else {
        (under_way(id), "ann bob")
      }
  })
}

test "however a correction and a resend overlap, neither hangs, and neither is lost"
    with scenarios {
  with_cover(() => {
    id = post_bill("nobody")
    _ = succeed("deliver")
    (result, resent) = overlap("readdress {id} treasurer", "resend {id} ann")
    expect resent == CommandResult { stdout: "{id} is back in the spool\n" }

    _ = succeed("deliver")
    expect (result, holders())
      == if result.exit_code == 0 {
        (corrected(id, "treasurer"), "dora")
      } else {
        (not_in_spool(id), "ann")
      }
  })
}

test "however two corrections overlap, both succeed, and one counts" with scenarios {
  with_cover(() => {
    id = bill_at(:held_up, "ann")
    expect overlap("readdress {id} bob", "readdress {id} dora")
      == (corrected(id, "bob"), corrected(id, "dora"))
    _ = succeed("deliver")
    expect holders() is "bob" | "dora"
  })
}

test "a stalled correction forgets no trip, though its letter goes out, returns and is resent"
    with scenarios {
  with_cover(() => {
    id = post_bill("ann nobody")
    (result, early) = stall("readdress {id} sales", () => {
      _ = succeed("deliver")
      if names_in("returned") != [id] { return false }
      unlink("office/desks/ann/{id}-bill.pdf")
      _ = succeed("resend {id} treasurer")
      true
    })

    _ = succeed("deliver")
    expect result == corrected(id, "sales")
    expect holders() == if early == true { "bob" } else { "ann bob" }
  })
}

test "a correction that waits for a deliverer holds up no other command" with scenarios {
  with_cover(() => {
    returned = post_bill("nobody")
    _ = succeed("deliver")
    id = post_bill("sales")
    corrector = main_host().run_function(() => {
      _held = io.lock("office/spool/{id}/")
      waiting = start_command("office readdress {id} treasurer")
      wait(1s)
      for other in ["resend {returned}", "post bill.pdf sales", "post bill.pdf ann", "deliver"] {
        expect start_command("office {other}").wait_for_exit(1s) == 0
      }

      expect waiting.stdout() == ""
      waiting
    })

    expect corrector.wait_for_exit(10s) == 0
  })
}

test "a correction races a post, deliverers and a resend, while anything fails" with scenarios {
  set_time_limit(120s)
  with_cover(() => {
    id = post_bill("nobody")
    _ = succeed("deliver")
    commands = [
      "resend {id} ann",
      "deliver",
      "post bill.pdf nobody",
      "readdress {id} treasurer",
      "deliver",
    ]
    delay = each(0ms, 20ms, 40ms)
    results = simulate(() => tasks.map_index(commands.size, i => {
      wait(delay * i)
      mailroom(commands[i])
    }))

    if names_in("returned") == [id] { _ = succeed("resend {id} ann") }
    _ = succeed("deliver")
    expect names_in("delivered") == [id]
    if results[3].exit_code == 0 or holders() != "ann" { expect holders() == "dora" }
  })
}

test "readdress --personal keeps a corrected letter from a stand-in" with scenarios {
  with_cover(() => {
    // At each of these it's an ordinary bill for Ann, which has reached nobody.
    stage: Stage = each(:posted, :held_up, :resent, :resent_and_held_up)
    id = bill_at(
      stage,
      if stage is :posted | :held_up { "ann" } else { "nobody" },
      resent_to: "ann",
    )
    expect mailroom("readdress {id} carl --personal") == corrected(id, "carl")
    expect succeed("deliver") == "{id} delivered to 1 desk\n" and holders() == "carl"
  })
}

test "a readdress --personal that's refused marks nothing" with scenarios {
  with_cover(() => {
    returned = post_bill("nobody")
    id = post_bill("sales")
    block_desk("ann")
    expect mailroom("deliver").exit_code == 1
    records = (record_in("returned", returned), record_in("spool", id))

    expect mailroom("readdress {returned} carl --personal") == not_in_spool(returned)
    expect mailroom("readdress {id} carl --personal") == under_way(id)
    expect (record_in("returned", returned), record_in("spool", id)) == records
  })
}

test "whatever overlaps a readdress --personal that succeeds, the letter stays personal"
    with scenarios {
  set_time_limit(120s)
  with_cover(() => {
    id = bill_at(:held_up, "ann")
    other = each("deliver", "readdress {id} treasurer", "post bill.pdf ann --personal")
    (result, _) = overlap("readdress {id} carl --personal", other)

    _ = succeed("deliver")
    expect (result, holders())
      == if other == "deliver" and result.exit_code != 0 {
        (not_in_spool(id), "ann")
      } else {
        (corrected(id, "carl"), "carl")
      }
  })
}

test "whatever fails, readdress --personal gives the addresses and the mark together"
    with scenarios {
  with_cover(() => {
    id = bill_at(:held_up, "ann")
    result = simulate(() => mailroom("readdress {id} carl --personal"))
    power_loss()
    _ = succeed("deliver")

    receipt = read_file("office/delivered/{id}/receipt.txt") else panic("there's no receipt")
    if result.exit_code == 0 or holders() != "ann" {
      expect holders() == "carl" and receipt.contains("Addressed personally to carl\n")
    } else {
      expect receipt.contains("Addressed to ann\n")
    }
  })
}

test "a payslip that's corrected and marked returns, and doesn't go to the stand-in"
    with scenarios {
  with_office(() => {
    install("person ann bob carl dora eve\nforward carl 2000-01-01..: dora")
    write_file("pay.txt", "Pay for January.\n")
    id = "835f8215030d54499f4e"
    expect succeed("post pay.txt ann") == "{id}\n"
    expect mailroom("readdress {id} carl --personal") == corrected(id, "carl")
    expect mailroom("post pay.txt ann") == posted_before(id, "spool", now_to: "carl")
    expect succeed("deliver") == """
      {id} delivered to 0 desks, and returned to the mailroom
      {id} dead end: carl: away with no last day

      """
  })
}

test "readdress --personal marks a letter with several addresses, which then can't be redirected"
    with scenarios {
  with_office(() => {
    write_file("bill.txt", "Please pay 400.\n")
    write_file("typo.txt", "person ann\nrole treasurer: anne\n")
    write_file(
      "rules.txt",
      """
        person ann bob carl dora fred
        department sales: ann bob
        role treasurer: carl
        forward carl 2000-01-01..2999-01-17: dora
        forward fred 2000-01-01..: dora

        """,
    )

    block_desk("bob")
    expect succeed("rules rules.txt") == "rules ecad36c2036a18c6 are in force\n"
    expect mailroom("rules typo.txt") == refusal(`line 2: "anne" isn't defined`)
    expect succeed("route treasurer sales --on 2027-01-09")
      == "sales > ann\nsales > bob\ntreasurer > carl (away) > dora\n"

    id = "5ef752a37165aa36d75a"
    expect succeed("post bill.txt dora") == "{id}\n"
    expect mailroom("readdress {id} treasurer sales fred --personal")
      == corrected(id, "treasurer, sales, fred")
    expect mailroom("deliver") == CommandResult {
      ..refusal("{id} stays in the spool: \"office/desks/bob\": it isn't a folder"),
      stdout: "{id} dead end: fred: away with no last day\n",
    }

    expect mailroom("readdress {id} dora") == under_way(id)
    expect mailroom("resend {id} dora") == refusal("there's no letter {id} in returned/")

    unblock_desk("bob")  // `holders` can't look into a desk that's a file.
    expect holders() == "ann carl"
  })
}
