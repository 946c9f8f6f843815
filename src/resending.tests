// Sending a returned letter out again, and what counts after a resend that's canceled or fails.
import io
import server/scenarios { main_host, read_file, start_command, wait, write_file }
import ./scene {
  bill, block_desk, current_version, holders, install, mailroom, names_in, post_bill, refusal,
  succeed, today, treasurer_loop, treasurer_on_a_loop, unlink, with_office,
}

test "a resent letter goes only to those who haven't had it" with scenarios {
  with_office(() => {
    first_version = current_version()
    id = post_bill("ann treasurer")
    _ = succeed("deliver")
    unlink("office/desks/ann/{id}-bill.pdf")

    install("person ann bob\nrole treasurer: bob")
    expect succeed("resend {id}") == "{id} is back in the spool\n"
    expect succeed("deliver") == "{id} delivered to 1 desk\n" and holders() == "bob"
    expect read_file("office/delivered/{id}/receipt.txt") == """
      Receipt for {id}-bill.pdf

      Addressed to ann, treasurer
      Routed on {today()} by rules {first_version}
        to ann: ann
        dead end: treasurer: has no members
      Outcome: delivered to 1 desk, and returned to the mailroom

      Addressed to ann, treasurer
      Routed on {today()} by rules {current_version()}
        to bob: treasurer > bob
        already had it: ann
      Outcome: delivered to 1 desk

      """
  })
}

test "a letter can be resent to new addresses each time it returns, and only then" with scenarios {
  with_office(() => {
    id = post_bill("ann nobody")
    expect mailroom("resend {id}") == refusal("there's no letter {id} in returned/")
    for addresses in ["bob carl", "sales"] {
      _ = succeed("deliver")
      _ = succeed("resend {id} {addresses}")
    }

    expect succeed("deliver") == "{id} delivered to 0 desks\n" and holders() == "ann bob"
    expect mailroom("resend {id}") == refusal("there's no letter {id} in returned/")
  })
}

test "every dead end and every trip is reported, however many there are" with scenarios {
  with_office(() => {
    addresses = "sales carl treasurer zed"
    dead_ends = [
      "dead end: treasurer: has no members\n",
      "dead end: zed: no such name\n",
      "dead end: carl: loop with no real recipient, among carl, dora\n",
    ]

    expect mailroom("route {addresses}").stdout
      == "sales > ann\nsales > export > bob\n{dead_ends.join("")}"

    id = post_bill(addresses)
    expect succeed("deliver")
      == "{id} delivered to 2 desks, and returned to the mailroom\n{id} {dead_ends.join("{id} ")}"

    for _ in 0..2 {
      _ = succeed("resend {id}")
      _ = succeed("deliver")
    }

    trips = [
      ("  to ann: sales > ann\n  to bob: sales > export > bob\n", 2),
      ("  already had it: ann\n  already had it: bob\n", 0),
      ("  already had it: ann\n  already had it: bob\n", 0),
    ].map(((people, count)) => """

      Addressed to sales, carl, treasurer, zed
      Routed on {today()} by rules {current_version()}
      {people}  {dead_ends.join("  ")}Outcome: delivered to {count} desks, and returned to the mailroom

      """)

    expect read_file("office/returned/{id}/receipt.txt")
      == "Receipt for {id}-bill.pdf\n{trips.join("")}"
  })
}

test "a resend that reaches nobody new keeps the scan, which can be posted anew" with scenarios {
  with_office(() => {
    install(treasurer_on_a_loop)
    block_desk("eve")
    id = post_bill("sales treasurer")
    expect succeed("deliver")
      == "{id} delivered to 2 desks, and returned to the mailroom\n{id} {treasurer_loop}\n"
    for person in ["ann", "bob"] { unlink("office/desks/{person}/{id}-bill.pdf") }

    expect succeed("resend {id} ann") == "{id} is back in the spool\n"
    expect succeed("deliver") == "{id} delivered to 0 desks\n"
    expect names_in("delivered/{id}") == ["{id}-bill.pdf", "letter.json", "receipt.txt"].sorted()
    expect read_file("office/delivered/{id}/{id}-bill.pdf") == bill
    expect read_file("office/delivered/{id}/receipt.txt")
        ?.ends_with("  already had it: ann\nOutcome: delivered to 0 desks\n")
      == true

    next = succeed("post office/delivered/{id}/{id}-bill.pdf eve treasurer").trim()
    result = mailroom("deliver")
    expect (result.exit_code, result.stdout) == (1, "{next} {treasurer_loop}\n")
  })
}

test "a resent letter loses its scan just if it's delivered, and to somebody new" with scenarios {
  with_office(() => {
    id = post_bill("ann nobody")
    _ = succeed("deliver")
    (addresses, tray, has_scan) = each(
      ("ann", "delivered", true),
      ("bob", "delivered", false),
      ("ann bob", "delivered", false),
      ("ann nobody", "returned", true),
      ("bob nobody", "returned", true),
    )

    _ = succeed("resend {id} {addresses}")
    _ = succeed("deliver")
    expect names_in(tray) == [id] and names_in("{tray}/{id}").has("{id}-bill.pdf") == has_scan
  })
}

const mended = "person ann bob carl dora eve\nrole treasurer: ann"

// Returns the id of a bill that came back because nobody was the treasurer. Ann is now.
fn returned_bill() -> Text {
  id = post_bill("treasurer")
  _ = succeed("deliver")
  install(mended)
  id
}

test "a resend that's canceled while it waits doesn't change where the letter goes" with scenarios {
  with_office(() => {
    id = returned_bill()
    main_host().run_function(() => {
      _intake = io.lock("office/drafts/")
      waiting = start_command("office resend {id} eve")
      wait(1s)
      waiting.signal(:int)
      wait(1s)
    })

    expect names_in("returned") == [id]
    _ = succeed("resend {id}")
    expect succeed("deliver") == "{id} delivered to 1 desk\n" and holders() == "ann"
  })
}

test "a letter that a failed resend left with other addresses goes by its receipt" with scenarios {
  with_office(() => {
    install("person ann bob carl dora eve\nrole treasurer: ann bob")
    id = "a8470f2a74693f563b2c"
    write_file("office/returned/{id}/{id}-bill.txt", "Please pay 100.\n")
    write_file(
      "office/returned/{id}/letter.json",
      `{"file_name":"a8470f2a74693f563b2c-bill.txt","addresses":["eve"],"earlier":[`
        + `{"addresses":["treasurer"],"version":"fbee22a043330f77","day":"2027-01-09","desks":[],`
        + `"passed_over":[],"dead_ends":[{"route":{"via":[],"end":"treasurer"},"reason":"empty_group"}]}]}`,
    )

    expect succeed("resend {id}") == "{id} is back in the spool\n"
    expect succeed("deliver") == "{id} delivered to 2 desks\n" and holders() == "ann bob"
  })
}

test "however a resend ends, its addresses count just if the letter left returned/" with scenarios {
  set_time_limit(120s)
  with_office(() => {
    // The last trip's addresses needn't be the ones that it was posted to.
    id = post_bill(each("treasurer", "nobody"))
    _ = succeed("deliver")
    _ = succeed("resend {id} treasurer")
    _ = succeed("deliver")
    install(mended)

    result = simulate(() => mailroom("resend {id} eve"))
    has_stayed = names_in("returned") == [id]
    if has_stayed {
      expect result.exit_code != 0
      _ = succeed("resend {id}")
    }

    _ = succeed("deliver")
    expect holders() == if has_stayed { "ann" } else { "eve" }
  })
}
