// A resend that's canceled or fails, and the commands that come after it.
import file_details
import io
import server/scenarios { main_host, start_command, wait, write_file }
import ./scene {
  holders, install, mailroom, names_in, post_bill, posted_before, succeed, with_office,
}

const mended = "person ann bob carl dora eve\nrole treasurer: ann"

// Returns the id of a bill that came back because nobody was the treasurer. Ann is now.
fn returned_bill() -> Text {
  id = post_bill("treasurer")
  _ = succeed("deliver")
  install(mended)
  id
}

test "a resend that's canceled while it waits doesn't change where the letter goes" with scenarios {
  with_office(() => {
    id = returned_bill()
    main_host().run_function(() => {
      _intake = io.lock("office/drafts/")
      waiting = start_command("office resend {id} eve")
      wait(1s)
      waiting.signal(:int)
      wait(1s)
    })

    expect names_in("returned") == [id]
    _ = succeed("resend {id}")
    expect succeed("deliver") == "{id} delivered to 1 desk\n" and holders() == "ann"
  })
}

test "a letter that a failed resend left with other addresses goes by its receipt" with scenarios {
  with_office(() => {
    install("person ann bob carl dora eve\nrole treasurer: ann bob")
    id = "a8470f2a74693f563b2c"
    write_file("office/returned/{id}/{id}-bill.txt", "Please pay 100.\n")
    write_file(
      "office/returned/{id}/letter.json",
      `{"file_name":"a8470f2a74693f563b2c-bill.txt","addresses":["eve"],"earlier":[`
        + `{"addresses":["treasurer"],"version":"fbee22a043330f77","day":"2027-01-09","desks":[],`
        + `"passed_over":[],"dead_ends":[{"route":{"via":[],"end":"treasurer"},"reason":"empty_group"}]}]}`,
    )

    expect succeed("resend {id}") == "{id} is back in the spool\n"
    expect succeed("deliver") == "{id} delivered to 2 desks\n" and holders() == "ann bob"
  })
}

test "however a resend ends, its addresses count just if the letter left returned/" with scenarios {
  set_time_limit(120s)
  with_office(() => {
    // The last trip's addresses needn't be the ones that it was posted to.
    id = post_bill(each("treasurer", "nobody"))
    _ = succeed("deliver")
    _ = succeed("resend {id} treasurer")
    _ = succeed("deliver")
    install(mended)

    result = simulate(() => mailroom("resend {id} eve"))
    has_stayed = names_in("returned") == [id]
    if has_stayed {
      expect result.exit_code != 0
      _ = succeed("resend {id}")
    }

    _ = succeed("deliver")
    expect holders() == if has_stayed { "ann" } else { "eve" }
  })
}

type Addressee = ann | bob | nobody
type Addressees = List<Addressee> where 1 <= it.size <= 3

type Happening = delivery | correction(Addressees) | resend(Addressees?) | failed_resend(Addressees)

type Happenings = List<Happening> where it.size <= 6

fn words(addressees: [Addressee]) -> Text { addressees.map(one => one.name).join(" ") }

fn set_spool_mode(mode: Int) {
  main_host().run_function(() => file_details.chmod("office/spool", mode))
}

test "whatever has become of a letter, a repeated post says if it has other addresses now" (
  first: Addressees,
  happenings: Happenings,
) with scenarios {
  with_office(() => {
    id = post_bill("nobody {words(first)}")
    posted_to = first + [Addressee.nobody]
    var now_to: List<Addressee> = posted_to
    for happening in happenings {
      match happening {
        :delivery => _ = succeed("deliver")
        :correction(to) => if mailroom("readdress {id} {words(to)}").exit_code == 0 { now_to = to }
        :resend(none) => _ = mailroom("resend {id}")
        :resend(some(to)) => if mailroom("resend {id} {words(to)}").exit_code == 0 { now_to = to }
        :failed_resend(to) => {
          set_spool_mode(0o550)
          expect mailroom("resend {id} {words(to)}").exit_code == 1
          set_spool_mode(0o750)
        }
      }

      tray = ["spool", "returned", "delivered"].filter(name => names_in(name) == [id])[0]
      is_same = Addressee.all.all(one => now_to.has(one) == posted_to.has(one))
      expect mailroom("post bill.pdf {words(posted_to)}")
        == posted_before(id, tray, if is_same { "" } else { words(now_to).replace(" ", ", ") })
    }
  })
}
