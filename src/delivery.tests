// What a deliverer leaves on the desks and in the trays, even under crashes, power cuts, a failing
// disk and races. A letter that can't be finished is in held_up.tests.
import file_details
import io
import tasks
import server/scenarios { main_host, power_loss, read_file, write_file }
import ./recipients { Power, collect_mail, expect_one_copy_each }
import ./scene {
  bill, block_desk, current_version, holders, install, mailroom, names_in, post_bill, stall,
  succeed, today, unblock_desk, with_office,
}

test "each desk gets one read-only link to the scan, and the letter gets a receipt" with scenarios {
  with_office(() => {
    id = post_bill("sales export ann")
    expect succeed("deliver") == "{id} delivered to 2 desks\n"
    expect succeed("deliver") == "" and holders() == "ann bob"
    expect read_file("office/desks/ann/{id}-bill.pdf") == bill

    found =
      main_host().run_function(() => file_details.metadata("office/desks/bob/{id}-bill.pdf", false))
    expect found?.links == 2 and found?.mode == 0o444
    expect names_in("delivered/{id}") == ["letter.json", "receipt.txt"]
    expect read_file("office/delivered/{id}/receipt.txt") == """
      Receipt for {id}-bill.pdf

      Addressed to sales, export, ann
      Routed on {today()} by rules {current_version()}
        to ann: ann
        to bob: export > bob
      Outcome: delivered to 2 desks

      """
  })
}

test "a letter to a forwarding loop returns to the mailroom, with the reason" with scenarios {
  with_office(() => {
    id = post_bill("carl")
    loop_line = "dead end: carl: loop with no real recipient, among carl, dora\n"
    expect succeed("deliver")
      == "{id} delivered to 0 desks, and returned to the mailroom\n{id} {loop_line}"
    expect read_file("office/returned/{id}/{id}-bill.pdf") == bill and holders() == ""
    expect read_file("office/returned/{id}/receipt.txt")?.contains(loop_line) == true
  })
}

test "a letter with one dead end reaches the others, and returns too" with scenarios {
  with_office(() => {
    id = post_bill("export {each("carl", "treasurer", "nobody")}")
    _ = succeed("deliver")
    expect holders() == "ann bob" and read_file("office/returned/{id}/{id}-bill.pdf") == bill
  })
}

test "a copy that a power cut left under both of its names counts once" with scenarios {
  with_office(() => {
    id = post_bill("ann")
    block_desk("ann")
    expect mailroom("deliver").exit_code == 1
    unblock_desk("ann")

    main_host().run_function(() => {
      top = io.Folder.open_to_edit("office")
      top.make_folders("desks/ann")
      file_details.make_hard_link_in(top, "spool/{id}/copies/ann", "desks/ann/{id}-bill.pdf")
    })

    expect succeed("deliver") == "{id} delivered to 1 desk\n"
    power_loss()
    expect holders() == "ann" and names_in("delivered/{id}") == ["letter.json", "receipt.txt"]
  })
}

// In the tests from here on, people take their mail away, and the rules change, before the delivery
// is finished. Under these rules, sales has none of the people that it has under the company's.
const reorganized = "person ann bob carl dora\ngroup sales: carl dora"

test "whatever fails, the next deliverer finishes with one copy each" with scenarios {
  set_time_limit(120s)
  with_office(() => {
    tray: Tray = each(:delivered, :returned)
    id = post_bill(if tray is :returned { "sales nobody" } else { "sales" })
    power = each(Power.all)
    _ = simulate(except: power.faults_left_out(), () => mailroom("deliver"))

    early = if each(true, false) { collect_mail(power) } else { [] }
    install(reorganized)
    _ = succeed("deliver")
    power_loss()
    expect_one_copy_each(id, tray, early + collect_mail())
  })
}

test "a deliverer that stalls at any point is safe from all that happens meanwhile" with scenarios {
  with_office(() => {
    id = post_bill("sales")
    (result, early) = stall("deliver", () => {
      install(reorganized)
      _ = succeed("deliver")
      collect_mail()
    })

    expect (result.exit_code, result.stderr) == (0, "")
    expect_one_copy_each(id, :delivered, (early else []) + collect_mail())
  })
}

test "deliverers race each other and a change of rules, while anything fails" with scenarios {
  with_office(() => {
    id = post_bill("sales")
    write_file("next", reorganized)
    commands = ["deliver", "rules next", "deliver", "deliver"]
    power = each(Power.all)
    _ = simulate(except: power.faults_left_out(), () => {
      tasks.map_index(commands.size, i => mailroom(commands[i]))
    })

    early = collect_mail(power)
    _ = succeed("deliver")
    expect_one_copy_each(id, :delivered, early + collect_mail())
  })
}
