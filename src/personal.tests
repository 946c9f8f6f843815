// What makes a letter personal, and where it then goes. marking.tests has the late marks.
import server/scenarios { read_file, write_file }
import ./scene {
  bill, company, cover, current_version, holders, install, mailroom, names_in, post_bill, succeed,
  today, with_cover, with_office,
}

test "a confidential address makes the whole letter personal, but a name on the way doesn't"
    with scenarios {
  with_office(() => {
    install("{company}\nconfidential export")
    expect succeed("route bob export --on 2100-01-01") == "bob (back on 2100-01-02)\nexport > ann\n"
    expect succeed("route sales --on 2100-01-01") == "sales > ann\n"
  })
}

test "the rules that route a letter say whether it's confidential, not those at its post"
    with scenarios {
  with_cover(() => {
    listed = "{cover}\nconfidential treasurer"
    (at_post, at_delivery, holder) = each((cover, listed, "carl"), (listed, cover, "dora"))
    install(at_post)
    id = post_bill("treasurer")
    install(at_delivery)
    expect succeed("deliver") == "{id} delivered to 1 desk\n" and holders() == holder
  })
}

test "a personal letter for someone who isn't coming back returns, with its scan" with scenarios {
  with_cover(() => {
    install("{cover}\nconfidential ann")
    id = post_bill("ann fred")
    expect succeed("deliver") == """
      {id} delivered to 1 desk, and returned to the mailroom
      {id} dead end: fred: away with no last day

      """

    expect holders() == "ann" and read_file("office/returned/{id}/{id}-bill.pdf") == bill
  })
}

type MadePersonal = by_post | by_rules | by_resend

test "a letter stays personal on every later trip, whatever its addresses and the rules"
    with scenarios {
  with_cover(() => {
    made_by = each(MadePersonal.all)
    if made_by is :by_rules { install("{cover}\nconfidential ann") }
    id = post_bill(if made_by is :by_post { "ann nobody --personal" } else { "ann nobody" })
    _ = succeed("deliver")

    install(cover)
    first = if made_by is :by_resend { "fred --personal" } else { "fred" }
    for arguments in [first, "", "treasurer ann"] {
      _ = succeed("resend {id} {arguments}")
      _ = succeed("deliver")
    }

    expect holders() == "ann carl" and names_in("delivered") == [id]
  })
}

test "the receipt shows which trips were personal, and when each person is back" with scenarios {
  with_cover(() => {
    id = post_bill("ann treasurer nobody")
    _ = succeed("deliver")
    expect succeed("resend {id} --personal ann treasurer fred") == "{id} is back in the spool\n"
    _ = succeed("deliver")
    expect holders() == "ann carl dora"
    expect read_file("office/returned/{id}/receipt.txt") == """
      Receipt for {id}-bill.pdf

      Addressed to ann, treasurer, nobody
      Routed on {today()} by rules {current_version()}
        to ann: ann
        to dora: treasurer > carl (away) > dora
        dead end: nobody: no such name
      Outcome: delivered to 2 desks, and returned to the mailroom

      Addressed personally to ann, treasurer, fred
      Routed on {today()} by rules {current_version()}
        to carl: treasurer > carl (back on 2999-01-18)
        already had it: ann
        dead end: fred: away with no last day
      Outcome: delivered to 1 desk, and returned to the mailroom

      """
  })
}

test "an ordinary letter's record is what it was before there were personal ones" with scenarios {
  with_cover(() => {
    id = post_bill("carl")
    write_file(
      "office/spool/{id}/letter.json",
      `{"file_name":"`
        + id
        + `-bill.pdf","addresses":["carl"],"earlier":[`
        + `{"addresses":["ann","zed"],"version":"1f","day":"2026-12-01","desks":[{"via":[],"end":"ann"}],`
        + `"passed_over":[],"dead_ends":[{"route":{"via":[],"end":"zed"},"reason":"unknown_name"}]}]}`,
    )

    expect succeed("deliver") == "{id} delivered to 1 desk\n" and holders() == "dora"
    record = read_file("office/delivered/{id}/letter.json") else panic("there's no record")
    expect not record.contains(each("is_personal", "is_marked", "back_on"))
  })
}
