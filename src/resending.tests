// A resend that's canceled or fails, and the commands that come after it.
import io
import server/scenarios { main_host, start_command, wait, write_file }
import ./scene { holders, install, mailroom, names_in, post_bill, succeed, with_office }

const mended = "person ann bob carl dora eve\nrole treasurer: ann"

// Returns the id of a bill that came back because nobody was the treasurer. Ann is now.
fn returned_bill() -> Text {
  id = post_bill("treasurer")
  _ = succeed("deliver")
  install(mended)
  id
}

test "a resend that's canceled while it waits doesn't change where the letter goes" with scenarios {
  with_office(() => {
    id = returned_bill()
    main_host().run_function(() => {
      _intake = io.lock("office/drafts/")
      waiting = start_command("office resend {id} eve")
      wait(1s)
      waiting.signal(:int)
      wait(1s)
    })

    expect names_in("returned") == [id]
    _ = succeed("resend {id}")
    expect succeed("deliver") == "{id} delivered to 1 desk\n" and holders() == "ann"
  })
}

test "a letter that a failed resend left with other addresses goes by its receipt" with scenarios {
  with_office(() => {
    install("person ann bob carl dora eve\nrole treasurer: ann bob")
    id = "a8470f2a74693f563b2c"
    write_file("office/returned/{id}/{id}-bill.txt", "Please pay 100.\n")
    write_file(
      "office/returned/{id}/letter.json",
      `{"file_name":"a8470f2a74693f563b2c-bill.txt","addresses":["eve"],"earlier":[`
        + `{"addresses":["treasurer"],"version":"fbee22a043330f77","day":"2027-01-09","desks":[],`
        + `"passed_over":[],"dead_ends":[{"route":{"via":[],"end":"treasurer"},"reason":"empty_group"}]}]}`,
    )

    expect succeed("resend {id}") == "{id} is back in the spool\n"
    expect succeed("deliver") == "{id} delivered to 2 desks\n" and holders() == "ann bob"
  })
}

test "however a resend ends, its addresses count just if the letter left returned/" with scenarios {
  set_time_limit(120s)
  with_office(() => {
    // The last trip's addresses needn't be the ones that it was posted to.
    id = post_bill(each("treasurer", "nobody"))
    _ = succeed("deliver")
    _ = succeed("resend {id} treasurer")
    _ = succeed("deliver")
    install(mended)

    result = simulate(() => mailroom("resend {id} eve"))
    has_stayed = names_in("returned") == [id]
    if has_stayed {
      expect result.exit_code != 0
      _ = succeed("resend {id}")
    }

    _ = succeed("deliver")
    expect holders() == if has_stayed { "ann" } else { "eve" }
  })
}
