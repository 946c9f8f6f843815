// Helpers for the tests in which people take their mail away before a delivery is finished.
import io
import sim
import server/scenarios { main_host, read_file }
import ./layout { Tray }
import ./scene { bill, names_in }

// Tests run both ways, since `collect_mail` is stricter where the power never fails.
pub type Power = steady | may_fail

pub fn Power.faults_left_out(self) -> List<sim.FaultKind> {
  if self is :steady { [:power_loss] } else { [] }
}

// Has everyone read and delete their mail, and returns a name for each copy that was taken.
//
// The simulated disk has no journal, so its power cuts can keep half of a rename, or keep a
// deletion and undo the rename before it. No program could then tell a deleted copy from one that
// never came, so README.md asks for a journaling disk. With :may_fail, this makes up for just those
// two things.
pub fn collect_mail(power: Power = :steady) -> List<Text> {
  var taken = List<Text>()
  for person in names_in("desks") {
    for name in names_in("desks/{person}") {
      waiting = "spool/{name.cut('-').0}/copies"
      if power is :may_fail and names_in(waiting).has(person) { continue }
      main_host().run_function(() => {
        top = io.Folder.open_to_edit("office")
        expect top.read("desks/{person}/{name}") == bill
        if power is :may_fail { top.sync(waiting) }
        top.remove("desks/{person}/{name}")
      })

      taken.push(person)
    }
  }

  taken
}

// Checks that the letter is finished, that exactly the people of one version of sales took a copy
// each, and that the receipt names those people.
pub fn expect_one_copy_each(id: Str, tray: Tray, taken: [Text]) {
  people = taken.sorted().join(" ")
  expect people is "ann bob" | "carl dora"
  expect names_in("spool").is_empty() and names_in(tray.name) == [id]

  receipt = read_file("office/{tray.path_of(id)}/receipt.txt") else panic("there's no receipt")
  listed = receipt.lines().filter_map(line => line.strip_prefix("  to ")?.cut(':').0)
  expect listed.join(" ") == people
  if tray is :returned { expect names_in(tray.path_of(id)).has("{id}-bill.pdf") }
}
