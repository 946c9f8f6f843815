// Delivery under crashes, power cuts, a failing disk and races. In each test the recipients take
// their mail away, and the rules change, before the delivery is finished.
import tasks
import server/scenarios { power_loss, write_file }
import ./recipients { Power, collect_mail, expect_one_copy_each }
import ./scene { install, mailroom, post_bill, stall, succeed, with_office }

// Under these rules, sales has none of the people that it has under the company's.
const reorganized = "person ann bob carl dora\ngroup sales: carl dora"

test "whatever fails, the next deliverer finishes with one copy each" with scenarios {
  set_time_limit(120s)
  with_office(() => {
    tray: Tray = each(:delivered, :returned)
    id = post_bill(if tray is :returned { "sales nobody" } else { "sales" })
    power = each(Power.all)
    _ = simulate(except: power.faults_left_out(), () => mailroom("deliver"))

    early = if each(true, false) { collect_mail(power) } else { [] }
    install(reorganized)
    _ = succeed("deliver")
    power_loss()
    expect_one_copy_each(id, tray, early + collect_mail())
  })
}

test "a deliverer that stalls at any point is safe from all that happens meanwhile" with scenarios {
  with_office(() => {
    id = post_bill("sales")
    (result, early) = stall("deliver", () => {
      install(reorganized)
      _ = succeed("deliver")
      collect_mail()
    })

    expect (result.exit_code, result.stderr) == (0, "")
    expect_one_copy_each(id, :delivered, (early else []) + collect_mail())
  })
}

test "deliverers race each other and a change of rules, while anything fails" with scenarios {
  with_office(() => {
    id = post_bill("sales")
    write_file("next", reorganized)
    commands = ["deliver", "rules next", "deliver", "deliver"]
    power = each(Power.all)
    _ = simulate(except: power.faults_left_out(), () => {
      tasks.map_index(commands.size, i => mailroom(commands[i]))
    })

    early = collect_mail(power)
    _ = succeed("deliver")
    expect_one_copy_each(id, :delivered, early + collect_mail())
  })
}
