// Delivery under crashes, power cuts, a failing disk and races. In each test the recipients take
// their mail away, and the rules change, before the delivery is finished.
import io
import sim
import tasks
import server/scenarios { main_host, power_loss, read_file, write_file }
import ./scene { bill, install, mailroom, names_in, post_bill, stall, succeed, with_office }

// Under these rules, sales has none of the people that it has under the company's.
const reorganized = "person ann bob carl dora\ngroup sales: carl dora"

// Tests run both ways, since `collect_mail` is stricter where the power never fails.
type Power = steady | may_fail

fn Power.faults_left_out(self) -> List<sim.FaultKind> {
  if self is :steady { [:power_loss] } else { [] }
}

// Has everyone read and delete their mail, and returns a name for each copy that was taken.
//
// The simulated disk has no journal, so its power cuts can keep half of a rename, or keep a
// deletion and undo the rename before it. No program could then tell a deleted copy from one that
// never came, so README.md asks for a journaling disk. With :may_fail, this makes up for just those
// two things.
fn collect_mail(power: Power = :steady) -> List<Text> {
  var taken = List<Text>()
  for person in names_in("desks") {
    for name in names_in("desks/{person}") {
      waiting = "spool/{name.cut('-').0}/copies"
      if power is :may_fail and names_in(waiting).has(person) { continue }
      main_host().run_function(() => {
        top = io.Folder.open_to_edit("office")
        expect top.read("desks/{person}/{name}") == bill
        if power is :may_fail { top.sync(waiting) }
        top.remove("desks/{person}/{name}")
      })

      taken.push(person)
    }
  }

  taken
}

// Checks that the letter is finished, that exactly the people of one version of sales took a copy
// each, and that the receipt names those people.
fn expect_one_copy_each(id: Str, tray: Tray, taken: [Text]) {
  people = taken.sorted().join(" ")
  expect people is "ann bob" | "carl dora"
  expect names_in("spool").is_empty() and names_in(tray.name) == [id]

  receipt = read_file("office/{tray.path_of(id)}/receipt.txt") else panic("there's no receipt")
  listed = receipt.lines().filter_map(line => line.strip_prefix("  to ")?.cut(':').0)
  expect listed.join(" ") == people
  if tray is :returned { expect names_in(tray.path_of(id)).has("{id}-bill.pdf") }
}

test "whatever fails, the next deliverer finishes with one copy each" with scenarios {
  set_time_limit(120s)
  with_office(() => {
    tray: Tray = each(:delivered, :returned)
    id = post_bill(if tray is :returned { "sales nobody" } else { "sales" })
    power = each(Power.all)
    _ = simulate(except: power.faults_left_out(), () => mailroom("deliver"))

    early = if each(true, false) { collect_mail(power) } else { [] }
    install(reorganized)
    _ = succeed("deliver")
    power_loss()
    expect_one_copy_each(id, tray, early + collect_mail())
  })
}

test "whatever fails, a scanner can post again, and the letter goes out once" with scenarios {
  with_office(() => {
    first = simulate(() => mailroom("post bill.pdf sales"))
    if first.exit_code == 0 { expect names_in("spool") == [first.stdout.trim()] }
    _ = succeed("deliver")
    early = collect_mail()

    power_loss()
    second = mailroom("post bill.pdf sales")
    expect second.exit_code == 0
    power_loss()
    _ = succeed("deliver")
    expect_one_copy_each(second.stdout.trim(), :delivered, early + collect_mail())
  })
}

test "a deliverer that stalls at any point is safe from all that happens meanwhile" with scenarios {
  with_office(() => {
    id = post_bill("sales")
    (result, early) = stall("deliver", () => {
      install(reorganized)
      _ = succeed("deliver")
      collect_mail()
    })

    expect (result.exit_code, result.stderr) == (0, "")
    expect_one_copy_each(id, :delivered, (early else []) + collect_mail())
  })
}

test "deliverers race each other and a change of rules, while anything fails" with scenarios {
  with_office(() => {
    id = post_bill("sales")
    write_file("next", reorganized)
    commands = ["deliver", "rules next", "deliver", "deliver"]
    power = each(Power.all)
    _ = simulate(except: power.faults_left_out(), () => {
      tasks.map_index(commands.size, i => mailroom(commands[i]))
    })

    early = collect_mail(power)
    _ = succeed("deliver")
    expect_one_copy_each(id, :delivered, early + collect_mail())
  })
}

test "resends race a repeated post and a deliverer, while anything fails" with scenarios {
  with_office(() => {
    id = post_bill("ann nobody")
    _ = succeed("deliver")
    first_trip = collect_mail()

    commands = ["resend {id} sales", "post bill.pdf ann nobody", "resend {id} sales", "deliver"]
    _ = simulate(() => tasks.map_index(commands.size, i => mailroom(commands[i])))

    if names_in("returned") == [id] { _ = succeed("resend {id} sales") }
    _ = succeed("deliver")
    expect_one_copy_each(id, :delivered, first_trip + collect_mail())
  })
}
