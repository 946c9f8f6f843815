// A letter that stays in the spool, because a desk refuses its copy, its record is damaged or the
// disk fails.
import file_details
import server/scenarios {
  CommandResult, main_host, move_clock, read_file, start_command, wait, write_file,
}
import ./scene {
  DeskFault, bill, block_desk, company, current_version, dead_end_lines, hold_letter, holders,
  install, mailroom, names_in, post_bill, refusal, succeed, today, treasurer_loop,
  treasurer_on_a_loop, unblock_desk, unlink, with_failing_call, with_office,
}

test "a held-up letter keeps its rules and its day, and serves nobody twice" with scenarios {
  with_office(() => {
    install("{company}\nforward bob {today().plus_days(1) else panic("a date")}..: ann")
    (version, day) = (current_version(), today())
    id = post_bill("sales")
    in_the_way = "office/desks/bob/{id}-bill.pdf"
    write_file(in_the_way, "Bob's own file")

    expect mailroom("deliver")
      == refusal("{id} stays in the spool: \"{in_the_way}\": it already exists")
    expect read_file(in_the_way) == "Bob's own file" and holders() == "ann bob"

    unlink(in_the_way)
    unlink("office/desks/ann/{id}-bill.pdf")
    install("person ann carl\ngroup sales: ann carl")
    move_clock(48h)
    expect succeed("deliver") == "{id} delivered to 2 desks\n" and holders() == "bob"
    expect read_file("office/delivered/{id}/receipt.txt")?.contains("on {day} by rules {version}")
      == true
  })
}

test "someone's own file never counts as their copy, however alike they are" with scenarios {
  with_office(() => {
    id = post_bill("ann")
    (own_file, own_text) = ("office/desks/ann/{id}-bill.pdf", each(bill, bill.upper_ascii()))
    write_file(own_file, own_text)

    expect mailroom("deliver")
      == refusal("{id} stays in the spool: \"{own_file}\": it already exists")
    expect read_file(own_file) == own_text and names_in("spool") == [id]

    unlink(own_file)
    expect succeed("deliver") == "{id} delivered to 1 desk\n" and read_file(own_file) == bill
  })
}

test "a desk that's a link isn't followed, and doesn't hold up other desks" with scenarios {
  with_office(() => {
    main_host().run_function(() => file_details.make_symlink("../rules", "office/desks/ann"))
    id = post_bill("sales")
    before = names_in("rules")
    expect mailroom("deliver").exit_code == 1
    expect names_in("rules") == before
      and names_in("spool") == [id]
      and names_in("desks/bob").size == 1
  })
}

test "a damaged letter stays in the spool, and doesn't hold up other letters" with scenarios {
  with_office(() => {
    ids = [post_bill("ann"), post_bill("ann ann export"), post_bill("sales")].sorted()
    write_file("office/spool/{ids[0]}/letter.json", "\{")
    result = mailroom("deliver")
    expect result.exit_code == 1 and result.stderr.contains(ids[0])
    expect names_in("spool") == ids[..1] and names_in("delivered") == ids[1..]
  })
}

test "a desk that isn't writable is named as the trouble" with scenarios {
  with_office(() => {
    id = post_bill("ann")
    block_desk("ann", :read_only)
    expect mailroom("deliver")
      == refusal("{id} stays in the spool: \"office/desks/ann/{id}-bill.pdf\": access is denied")
  })
}

test "whatever is wrong with a desk, the message points there, and its copy waits" with scenarios {
  with_office(() => {
    id = post_bill("sales")
    block_desk("ann", each(DeskFault.all))

    result = mailroom("deliver")
    expect result.exit_code == 1 and result.stderr.lines().size == 1
    expect result.stderr.starts_with("mailroom: {id} stays in the spool: \"office/desks/ann")
    expect names_in("spool/{id}/copies") == ["ann"] and names_in("desks/bob").size == 1
  })
}

test "a blocked desk doesn't hide a loop" with scenarios {
  with_office(() => {
    install(treasurer_on_a_loop)
    block_desk("eve")
    id = post_bill("eve treasurer")
    for _ in 0..2 {
      expect mailroom("deliver") == CommandResult {
        ..refusal("{id} stays in the spool: \"office/desks/eve\": it isn't a folder"),
        stdout: "{id} {treasurer_loop}\n",
      }

      install("person eve\nrole treasurer: eve")  // The saved plan still has the loop.
    }

    expect not names_in("spool/{id}").has("receipt.txt")
    unblock_desk("eve")
    expect succeed("deliver")
      == "{id} delivered to 1 desk, and returned to the mailroom\n{id} {treasurer_loop}\n"
  })
}

test "whatever is wrong with a desk, each run prints its letter's dead ends once" with scenarios {
  with_office(() => {
    addresses = "sales {each("bob", "carl")} {each("bob", "treasurer")} {each("bob", "zed")}"
    id = post_bill(addresses)
    block_desk("ann", each(DeskFault.all))
    expected = dead_end_lines(id, addresses)

    watcher = start_command("office deliver --watch")
    wait(6s)
    hold_letter(id)
    wait(6s)
    watcher.signal(:kill)
    expect watcher.stdout() == expected

    result = mailroom("deliver")
    expect (result.exit_code, result.stdout) == (1, expected)
  })
}

test "whichever call to the disk fails once a copy is out, the dead ends are printed"
    with scenarios {
  with_office(() => {
    id = post_bill("ann carl")
    expected = dead_end_lines(id, "ann carl")
    result = with_failing_call("deliver", max_calls: 400)
    if result.exit_code == 0 {
      expect result.stdout == "{id} delivered to 1 desk, and returned to the mailroom\n{expected}"
    } else if holders() == "ann" {
      expect (result.exit_code, result.stdout) == (1, expected)
    }
  })
}
