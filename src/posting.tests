// Posting a new letter, even while the scanner misbehaves or the machine fails. A second post of it
// is in repeated_posts.tests.
import file_details
import io
import system
import tasks
import server/scenarios { main_host, read_file, start_command, wait, write_file }
import ./scene {
  bill, mailroom, names_in, post_bill, refusal, stall, succeed, with_failing_call, with_office,
}

test "a posted letter is in the spool, whatever happens to the scanner's file" with scenarios {
  with_office(() => {
    id = post_bill("sales")
    write_file("bill.pdf", "the next page")
    expect names_in("spool") == [id]
    expect read_file("office/spool/{id}/{id}-bill.pdf") == bill
  })
}

test "a post with no scan, no address or a malformed one is refused" with scenarios {
  with_office(() => {
    expect mailroom("post gone.pdf ann") == refusal(`"./gone.pdf": no such file or folder`)
    expect mailroom("post bill.pdf").exit_code == 2
    expect mailroom("post bill.pdf ../ann").stderr.contains("isn't a name")
    expect names_in("spool").is_empty()
  })
}

test "a scan that changes as it's copied is refused, and is never posted torn" with scenarios {
  with_office(() => {
    // It takes several reads to copy this much.
    first_page = "1".repeat(600_000)
    next_page = "2".repeat(each(600_000, 700_000))
    write_file("page.pdf", first_page)
    (result, _) = stall("post page.pdf ann", () => {
      wait(1s)  // A change within one tick of the disk's clock shows only in the size.
      write_file("page.pdf", next_page)
    })

    if result.exit_code != 0 {
      expect result == refusal(`"./page.pdf": it has changed since it was read`)
      expect names_in("spool").is_empty()
      return
    }

    id = result.stdout.trim()
    posted = read_file("office/spool/{id}/{id}-page.pdf")
    expect posted == first_page or posted == next_page
  })
}

test "a scan that's still being written is refused, even through a link" with scenarios {
  with_office(() => {
    result = main_host().run_function(() => {
      file_details.make_symlink("page.pdf", "latest.pdf")
      page = io.create_new("page.pdf", none)
      page.add("Please")
      refused = mailroom("post ./latest.pdf ann")
      page.add(" pay 100.")
      refused
    })

    expect result == refusal(`"./latest.pdf" is still open for writing`)
    expect names_in("spool").is_empty()
  })
}

test "a scan that's written over while its post waits for another is refused" with scenarios {
  with_office(() => {
    poster = main_host().run_function(() => {
      _intake = io.lock("office/drafts/")
      waiting = start_command("office post bill.pdf ann")
      wait(1s)
      write_file("bill.pdf", "For Bob's eyes only.")
      waiting
    })

    expect poster.wait_for_exit(10s) == 1 and names_in("spool").is_empty()
    expect poster.stderr() == "mailroom: \"./bill.pdf\": it has changed since it was read\n"
  })
}

// Returns each way of naming bill.pdf in turn.
fn each_name_of_bill() -> Text {
  main_host().run_function(() => {
    file_details.make_symlink("bill.pdf", "latest.pdf")
    file_details.make_symlink("latest.pdf", "newest.pdf")
  })

  each("bill.pdf", "latest.pdf", "newest.pdf")
}

test "whenever the scanner starts on the next page, only a finished page is posted" with scenarios {
  with_office(() => {
    name = each_name_of_bill()
    (result, was_rewritten) = stall("post ./{name} ann", () => main_host().run_function(() => {
      page = io.open_to_write("bill.pdf")
      page.resize(0)
      page.add("Half")
      wait(20s)  // The stall ends in this time, and so does the post.
      page.add(" and half.")
      true
    }))

    if result.exit_code == 0 {
      id = result.stdout.trim()
      expect read_file("office/spool/{id}/{id}-{name}") == bill
    } else {
      expect was_rewritten == true and names_in("spool").is_empty()
      expect result == refusal(`"./` + name + `" is still open for writing`)
        or result == refusal(`"./` + name + `": it has changed since it was read`)
    }
  })
}

type NameFate = kept | moved | replaced

test "a scan that stays open is refused, whatever becomes of its name" with scenarios {
  with_office(() => {
    name = each_name_of_bill()
    main_host().run_function(() => {
      _page = io.open_to_write("bill.pdf")
      poster = start_command("office post {name} ann")
      wait(1s)
      match each(NameFate.all) {
        :kept => {}
        :moved => io.rename("bill.pdf", "moved.pdf")
        :replaced => io.save("bill.pdf", "Another page.")
      }

      expect poster.wait_for_exit(10s) == 1
    })

    expect names_in("spool").is_empty()
  })
}

test "a scan that's too large for the disk doesn't hold up the letters that wait" with scenarios {
  with_office(() => {
    id = post_bill("ann")
    write_file("catalog.pdf", "1".repeat(600_000))
    main_host().edit_disk(disk => { disk.free_bytes = 100_000 })

    refused = mailroom("post catalog.pdf ann")
    expect refused.exit_code == 1 and refused.stderr.contains("the disk is full")
    expect succeed("deliver") == "{id} delivered to 1 desk\n"
  })
}

test "whichever call to the disk fails, a post leaves no draft behind" with scenarios {
  with_office(() => {
    is_repeat = each(false, true)
    if is_repeat { _ = post_bill("ann") }

    _ = with_failing_call("post bill.pdf ann", max_calls: 150)
    expect names_in("drafts").is_empty()
  })
}

// Linux only tells a file's owner, or root, whether it's open. So from here on, the mailroom's user
// can't tell that of the bill.
fn give_bill_to_scanner() {
  main_host().run_function(() => file_details.chown("bill.pdf", 2000, none))
  main_host().edit_disk(disk => { disk.user = 1000 })
}

test "another user's scan isn't posted while its scanner pauses between pages" with scenarios {
  with_office(() => {
    give_bill_to_scanner()
    poster = main_host().run_function(() => {
      scan = io.open_to_write("bill.pdf")
      scan.add("Page one.")
      started = start_command("office post bill.pdf ann")
      wait(1s)
      scan.add("Page two.")
      started
    })

    expect poster.wait_for_exit(10s) == 1
    expect poster.stderr() == "mailroom: \"./bill.pdf\": it has changed since it was read\n"
    expect names_in("spool").is_empty() and names_in("drafts").is_empty()
  })
}

type Pause = Int where 1 <= it <= 4900  // in milliseconds
type Pauses = List<Pause> where it.size <= 4

test "whenever a scanner pauses for under five seconds, only its whole scan is posted" (
  pauses: Pauses,
  delay: Pause,
) with scenarios {
  with_office(() => {
    name = each_name_of_bill()
    write_file("bill.pdf", "The first page.")
    give_bill_to_scanner()
    (_, result) = main_host().run_function(
      () => tasks.all(
        () => {
          scan = io.open_to_write("bill.pdf")
          for pause in pauses {
            wait(Duration.from_ms(pause))
            scan.add("Another page.")
          }
        },
        () => {
          wait(Duration.from_ms(delay))
          mailroom("post ./{name} ann")
        },
      )
    )

    if result.exit_code == 0 {
      id = result.stdout.trim()
      expect read_file("office/spool/{id}/{id}-{name}") == read_file("bill.pdf")
    } else {
      expect pauses.sum() >= delay - 100  // The scanner was still at work.
      expect result == refusal(`"./` + name + `": it has changed since it was read`)
      expect names_in("spool").is_empty() and names_in("drafts").is_empty()
    }
  })
}

const century = 24h * 36_525

test "post waits out the rest of five seconds, and only where it can't tell" with scenarios {
  with_office(() => {
    (age, rest) =
      each((century, 0s), (5s, 0s), (4s, 1s), (1.5s, 3.5s), (0s, 5s), (-2s, 5s), (-century, 5s))

    can_tell = each(true, false)
    taken = main_host().run_function(() => {
      started = Clock.now()
      dated = system.FileTime.of(started - age)
      file_details.set_times("bill.pdf", dated, dated)
      if not can_tell { give_bill_to_scanner() }
      _ = post_bill("ann")
      Clock.now() - started
    })

    expected = if can_tell { 0s } else { rest }
    expect expected <= taken < expected + 200ms  // The rest of a post takes about 50 ms.
  })
}

test "a scan that's moved or replaced as post waits for it to age is refused" with scenarios {
  with_office(() => {
    give_bill_to_scanner()
    poster = start_command("office post bill.pdf ann")
    wait(1s)
    main_host().run_function(() => io.rename("bill.pdf", "moved.pdf"))
    if each(false, true) { write_file("bill.pdf", bill) }

    expect poster.wait_for_exit(4.2s) == 1 and names_in("spool").is_empty()
    expect poster.stderr() == "mailroom: \"./bill.pdf\": it has changed since it was read\n"
  })
}

test "a post that waits for its scan to age holds up no other" with scenarios {
  with_office(() => {
    give_bill_to_scanner()
    main_host().run_function(() => io.save("memo.pdf", "From the mailroom."))
    waiting = start_command("office post bill.pdf ann")
    wait(1s)
    expect start_command("office post memo.pdf bob").wait_for_exit(1s) == 0
    expect waiting.wait_for_exit(5s) == 0 and names_in("spool").size == 2
  })
}
