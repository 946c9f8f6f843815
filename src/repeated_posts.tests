// What makes a post a repeat, what it then says, and that nobody gets the letter twice. A repeat
// that marks its letter as personal is in marking.tests.
import file_details
import tasks
import server/scenarios {
  CommandResult, check_concurrent, main_host, power_loss, read_file, write_file,
}
import ./layout { Tray }
import ./recipients { collect_mail, expect_one_copy_each }
import ./scene {
  bill, corrected, holders, mailroom, names_in, overlap, post_bill, posted_before, refusal, stall,
  succeed, unlink, with_cover, with_office,
}

test "the same post is one letter, and any difference makes another" with scenarios {
  with_office(() => {
    id = post_bill("ann bob")
    expect mailroom("post ./bill.pdf Bob ann bob") == CommandResult {
      stdout: "{id}\n",
      stderr: "mailroom: this letter was posted before, and is in spool/\n",
    }

    _ = post_bill("ann")
    write_file("other.pdf", bill)
    _ = succeed("post other.pdf ann")
    write_file("bill.pdf", "Please pay 200.")
    _ = post_bill("ann")
    expect names_in("spool").size == 4 and names_in("drafts").is_empty()
  })
}

test "posts are different letters even if their parts run together alike" with scenarios {
  with_office(() => {
    _ = post_bill("ann bob")
    _ = post_bill("annbob")
    write_file("bill.pdfann", bill)
    _ = succeed("post bill.pdfann bob")
    write_file("bill.pdf", "bob{bill}")
    _ = post_bill("ann")
    expect names_in("spool").size == 4
  })
}

test "posting a finished letter again delivers nothing" with scenarios {
  with_office(() => {
    addresses = each("ann", "ann carl")
    id = post_bill(addresses)
    _ = succeed("deliver")
    unlink("office/desks/ann/{id}-bill.pdf")
    expect mailroom("post bill.pdf {addresses}").stdout == "{id}\n"
    expect succeed("deliver") == "" and holders() == ""
  })
}

test "a post is still a repeat if the letter's record is damaged or gone" with scenarios {
  with_cover(() => {
    id = post_bill("ann")
    _ = succeed("deliver")
    record = "office/delivered/{id}/letter.json"
    if each(true, false) { write_file(record, "\{") } else { unlink(record) }
    expect mailroom("post bill.pdf ann") == posted_before(id, "delivered")
  })
}

test "a repeated post says that a corrected letter went to someone else" with scenarios {
  with_cover(() => {
    id = post_bill("ann")
    _ = succeed("readdress {id} carl")
    expect succeed("deliver") == "{id} delivered to 1 desk\n" and holders() == "dora"
    expect mailroom("post bill.pdf ann") == posted_before(id, "delivered", now_to: "carl")
    expect mailroom("post bill.pdf ann --personal")
      == refusal("it has already gone out as an ordinary letter, now addressed to carl")
  })
}

type Addressee = ann | bob | nobody
type Addressees = List<Addressee> where 1 <= it.size <= 3

type Happening = delivery | correction(Addressees) | resend(Addressees?) | failed_resend(Addressees)

type Happenings = List<Happening> where it.size <= 6

fn words(addressees: [Addressee]) -> Text { addressees.map(one => one.name).join(" ") }

fn set_spool_mode(mode: Int) {
  main_host().run_function(() => file_details.chmod("office/spool", mode))
}

test "whatever has become of a letter, a repeated post says if it has other addresses now" (
  first: Addressees,
  happenings: Happenings,
) with scenarios {
  with_office(() => {
    id = post_bill("nobody {words(first)}")
    posted_to = first + [Addressee.nobody]
    var now_to: List<Addressee> = posted_to
    for happening in happenings {
      match happening {
        :delivery => _ = succeed("deliver")
        :correction(to) => if mailroom("readdress {id} {words(to)}").exit_code == 0 { now_to = to }
        :resend(none) => _ = mailroom("resend {id}")
        :resend(some(to)) => if mailroom("resend {id} {words(to)}").exit_code == 0 { now_to = to }
        :failed_resend(to) => {
          set_spool_mode(0o550)
          expect mailroom("resend {id} {words(to)}").exit_code == 1
          set_spool_mode(0o750)
        }
      }

      tray = ["spool", "returned", "delivered"].filter(name => names_in(name) == [id])[0]
      is_same = Addressee.all.all(one => now_to.has(one) == posted_to.has(one))
      expect mailroom("post bill.pdf {words(posted_to)}")
        == posted_before(id, tray, if is_same { "" } else { words(now_to).replace(" ", ", ") })
    }
  })
}

test "two scanners can post at once, even the same letter" with scenarios {
  with_office(() => {
    check_concurrent("office post bill.pdf ann", "office post bill.pdf {each("ann", "bob")}")
  })
}

type Move = delivery | resend | resend_and_delivery

test "a repeated post finds its letter, however that moves meanwhile" with scenarios {
  with_office(() => {
    id = post_bill("ann nobody")
    move = each(Move.all)
    if move is not :delivery { _ = succeed("deliver") }

    (result, _) = stall("post bill.pdf ann nobody", () => {
      if move is not :delivery { expect mailroom("resend {id} sales").exit_code == 0 }
      if move is not :resend { _ = succeed("deliver") }
    })

    expect (result.exit_code, result.stdout) == (0, "{id}\n")
    expect result.stderr.starts_with("mailroom: this letter was posted before")
    expect Tray.all.flat_map(tray => names_in(tray.name)) == [id]
  })
}

test "however a correction and a repeated post overlap, the addresses and any mark both hold"
    with scenarios {
  with_cover(() => {
    id = post_bill("sales")
    (mark, holder) = each(("", "dora"), ("--personal", "carl"))
    (result, posted) = overlap("readdress {id} treasurer", "post bill.pdf sales {mark}")
    expect result == corrected(id, "treasurer")

    // The post reads the letter either before the correction or after it.
    expect posted == posted_before(id, "spool")
      or posted == posted_before(id, "spool", now_to: "treasurer")
    expect succeed("deliver") == "{id} delivered to 1 desk\n" and holders() == holder
  })
}

test "a repeated post that succeeds outlasts a power cut, however the first ended" with scenarios {
  with_office(() => {
    _ = simulate(() => mailroom("post bill.pdf ann"))
    second = mailroom("post bill.pdf ann")
    expect second.exit_code == 0

    power_loss()
    id = second.stdout.trim()
    expect succeed("deliver") == "{id} delivered to 1 desk\n"
    expect read_file("office/desks/ann/{id}-bill.pdf") == bill
  })
}

test "whatever fails, a scanner can post again, and the letter goes out once" with scenarios {
  with_office(() => {
    first = simulate(() => mailroom("post bill.pdf sales"))
    if first.exit_code == 0 { expect names_in("spool") == [first.stdout.trim()] }
    _ = succeed("deliver")
    early = collect_mail()

    power_loss()
    second = mailroom("post bill.pdf sales")
    expect second.exit_code == 0
    power_loss()
    _ = succeed("deliver")
    expect_one_copy_each(second.stdout.trim(), :delivered, early + collect_mail())
  })
}

test "resends race a repeated post and a deliverer, while anything fails" with scenarios {
  with_office(() => {
    id = post_bill("ann nobody")
    _ = succeed("deliver")
    first_trip = collect_mail()

    commands = ["resend {id} sales", "post bill.pdf ann nobody", "resend {id} sales", "deliver"]
    _ = simulate(() => tasks.map_index(commands.size, i => mailroom(commands[i])))

    if names_in("returned") == [id] { _ = succeed("resend {id} sales") }
    _ = succeed("deliver")
    expect_one_copy_each(id, :delivered, first_trip + collect_mail())
  })
}
