// Repeating a post with --personal, to mark its letter late.
import io
import tasks
import server/scenarios {
  CommandResult, main_host, power_loss, read_file, start_command, wait, write_file,
}
import ./scene {
  Stage, bill, bill_at, cover, holders, install, mailroom, names_in, overlap, post_bill,
  posted_before, refusal, stall, succeed, with_cover, with_office,
}

fn too_late() -> CommandResult { refusal("it has already gone out as an ordinary letter") }

test "a letter that's waiting is personal if any of its posts said so" with scenarios {
  with_cover(() => {
    marks = List.filled_by(3, _ => each("", "--personal"))
    id = post_bill("treasurer {marks[0]}")
    for mark in marks[1..] {
      expect mailroom("post bill.pdf treasurer {mark}") == posted_before(id, "spool")
    }

    expect succeed("deliver") == "{id} delivered to 1 desk\n"
    expect holders() == if marks.has("--personal") { "carl" } else { "dora" }
  })
}

const with_dead_end = "ann treasurer nobody"

// Returns each stage at which a letter has been routed, with addresses that take it there.
fn each_routed_stage() -> (Stage, Str) {
  stage: Stage = each(:held_up, :delivered, :returned, :resent)
  (stage, if stage is :delivered { "ann treasurer" } else { with_dead_end })
}

test "once a letter is routed, post --personal changes nothing, and succeeds just if it's personal"
    with scenarios {
  with_cover(() => {
    (mark, line) = each(("", ""), ("--personal", ""), ("", "confidential ann"))
    install("{cover}\n{line}")
    (stage, addresses) = each_routed_stage()
    id = bill_at(stage, "{addresses} {mark}")
    record = read_file("office/{stage.tray}/{id}/letter.json") else panic("there's no record")

    // These rules haven't routed it, so they don't count.
    install("{cover}\nconfidential treasurer")
    expect mailroom("post bill.pdf {addresses} --personal")
      == if mark == "" and line == "" { too_late() } else { posted_before(id, stage.tray) }
    expect read_file("office/{stage.tray}/{id}/letter.json") == record
      and names_in("drafts").is_empty()
  })
}

test "a letter that a resend made personal can be posted again as personal" with scenarios {
  with_cover(() => {
    id = bill_at(:returned, with_dead_end)
    _ = succeed("resend {id} --personal")
    expect mailroom("post bill.pdf {with_dead_end} --personal") == posted_before(id, "spool")
  })
}

test "a letter whose ordinary plan was dropped can still be marked as personal" with scenarios {
  with_cover(() => {
    id = bill_at(:held_up, "ann")
    _ = succeed("readdress {id} treasurer")
    expect mailroom("post bill.pdf ann --personal")
      == posted_before(id, "spool", now_to: "treasurer")
    expect succeed("deliver") == "{id} delivered to 1 desk\n" and holders() == "carl"
  })
}

test "a payslip that's marked late returns, and then waits for someone who'll be back"
    with scenarios {
  with_office(() => {
    write_file("pay.txt", "Pay for January.\n")
    install("""
      person ann bob carl dora eve
      role treasurer: carl
      department hr: ann bob
      department all: hr treasurer dora
      confidential HR
      forward hr 2000-01-01..2999-12-31: eve
      forward ann 2000-01-01..2999-06-30: dora eve
      forward ann 2999-07-01..2999-07-14: eve
      forward ann 2999-07-16..: eve
      forward carl 2000-01-01..2999-01-31: dora
      forward carl 2999-01-20..: eve
      """)

    expect mailroom("route all --personal --on 2027-01-09") == CommandResult {
      exit_code: 1,
      stdout: """
        all > dora
        all > hr > ann (back on 2999-07-15)
        all > hr > bob
        dead end: all > treasurer > carl: away with no last day

        """,
    }

    expect succeed("route ann hr --on 2027-01-09") == "ann (back on 2999-07-15)\nhr > bob\n"

    id = "d610f49581496bc5db72"
    expect succeed("post pay.txt treasurer") == "{id}\n"
    expect mailroom("post pay.txt treasurer --personal") == posted_before(id, "spool")
    expect succeed("deliver") == """
      {id} delivered to 0 desks, and returned to the mailroom
      {id} dead end: treasurer > carl: away with no last day

      """

    expect succeed("resend {id} ann") == "{id} is back in the spool\n"
    expect succeed("deliver") == "{id} delivered to 1 desk\n" and holders() == "ann"
  })
}

const mark_the_bill = "post bill.pdf treasurer --personal"

test "however a late mark and a deliverer overlap, post's answer says who gets the letter"
    with scenarios {
  with_cover(() => {
    id = post_bill("treasurer")
    (marked, delivered) = overlap(mark_the_bill, "deliver")
    expect (delivered.exit_code, delivered.stderr) == (0, "")

    _ = succeed("deliver")
    expect (marked, holders())
      == if marked.exit_code == 0 {
        (posted_before(id, "spool"), "carl")
      } else {
        (too_late(), "dora")
      }
  })
}

test "however a repeated post and a resend overlap, neither hangs, and no mark is lost"
    with scenarios {
  with_cover(() => {
    mark = each("", "--personal")
    id = bill_at(:returned, "{with_dead_end} {mark}")
    (marked, resent) = overlap("post bill.pdf {with_dead_end} --personal", "resend {id} fred")
    expect resent == CommandResult { stdout: "{id} is back in the spool\n" }
    if mark == "" {
      expect marked == too_late()
        or marked == refusal("it has already gone out as an ordinary letter, now addressed to fred")
    } else {
      expect marked == posted_before(id, "returned")
        or marked == posted_before(id, "spool", now_to: "fred")
    }

    _ = succeed("deliver")
    expect holders() == if mark == "" { "ann dora eve" } else { "ann carl" }
  })
}

test "a stalled mark undoes nothing, though its letter goes out, returns and is resent"
    with scenarios {
  with_cover(() => {
    id = post_bill("treasurer nobody")
    (marked, _) = stall("post bill.pdf treasurer nobody --personal", () => {
      _ = succeed("deliver")
      if names_in("returned") == [id] { _ = succeed("resend {id}") }
    })

    _ = succeed("deliver")
    expect names_in("returned") == [id]
    expect (marked, holders())
      == if marked.exit_code == 0 {
        (posted_before(id, "spool"), "carl")
      } else {
        (too_late(), "dora")
      }
  })
}

test "a mark that waits for a deliverer holds up no other post or resend" with scenarios {
  with_cover(() => {
    returned = bill_at(:returned, with_dead_end)
    id = post_bill("treasurer")
    poster = main_host().run_function(() => {
      _held = io.lock("office/spool/{id}/")
      waiting = start_command("office {mark_the_bill}")
      wait(1s)
      expect start_command("office resend {returned}").wait_for_exit(1s) == 0
      expect start_command("office post bill.pdf ann").wait_for_exit(1s) == 0
      expect waiting.stdout() == ""
      waiting
    })

    expect poster.wait_for_exit(10s) == 0 and poster.stdout() == "{id}\n"
  })
}

test "post --personal doesn't wait for whoever holds a letter that's been routed" with scenarios {
  with_cover(() => {
    mark = each("", "--personal")
    (stage, addresses) = each_routed_stage()
    id = bill_at(stage, "{addresses} {mark}")
    main_host().run_function(() => {
      _held = io.lock("office/{stage.tray}/{id}/")
      poster = start_command("office post bill.pdf {addresses} --personal")
      expect poster.wait_for_exit(1s) == if mark == "" { 1 } else { 0 }
    })
  })
}

test "a mark that succeeds outlasts a power cut, however the command before it ended"
    with scenarios {
  set_time_limit(120s)
  with_cover(() => {
    _ = post_bill("treasurer")
    install("{cover}\nconfidential treasurer")
    earlier = each(mark_the_bill, "deliver")
    _ = simulate(() => mailroom(earlier))
    expect mailroom(mark_the_bill).exit_code == 0

    power_loss()
    install(cover)
    _ = succeed("deliver")
    expect holders() == "carl"
  })
}

test "marks race plain posts, deliverers and a resend, while anything fails" with scenarios {
  set_time_limit(120s)
  with_cover(() => {
    id = post_bill("treasurer fred")
    post = "post bill.pdf treasurer fred"
    commands = ["{post} --personal", "deliver", post, "resend {id}", "{post} --personal", "deliver"]
    results = simulate(() => tasks.map_index(commands.size, i => mailroom(commands[i])))

    _ = succeed("deliver")
    if results[0].exit_code == 0 or results[4].exit_code == 0 or holders() != "dora eve" {
      expect holders() == "carl" and read_file("office/returned/{id}/{id}-bill.pdf") == bill
    }
  })
}
