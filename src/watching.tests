// A deliverer with --watch: when it takes letters, what it reports, and when it stops.
import file_details
import io
import server/scenarios { main_host, run_command, start_command, wait, write_file }
import ./scene {
  block_desk, dead_end_lines, hold_letter, holders, install, names_in, post_bill, succeed,
  unblock_desk, with_office,
}

test "a watching deliverer takes each letter at once, by the rules of that moment" with scenarios {
  with_office(() => {
    _ = post_bill("ann")
    deliverer = start_command("office deliver --watch")
    wait(1s)
    expect holders() == "ann"

    install("person zed\ngroup sales: zed")
    _ = post_bill("sales")
    wait(1s)
    expect holders() == "ann zed"
    deliverer.signal(:kill)
  })
}

test "a watching deliverer reports a blocked desk once, and keeps trying it" with scenarios {
  with_office(() => {
    id = post_bill("ann")
    block_desk("ann")
    deliverer = start_command("office deliver --watch")
    wait(1m)
    expect deliverer.stderr().lines().size == 1 and names_in("spool") == [id]

    unblock_desk("ann")
    wait(6s)
    expect holders() == "ann" and deliverer.stdout() == "{id} delivered to 1 desk\n"
    deliverer.signal(:kill)
  })
}

test "a trouble isn't reported again because another deliverer tried the letter" with scenarios {
  with_office(() => {
    id = post_bill("ann")
    block_desk("ann")
    deliverer = start_command("office deliver --watch")
    wait(1s)
    hold_letter(id)
    wait(6s)
    expect deliverer.stderr().lines().size == 1
    deliverer.signal(:kill)
  })
}

type Happening = letter_for_ann | letter_for_bob | hold(u8) | quiet
type Happenings = List<Happening> where it.size <= 8

test "a watcher reports each trouble once, whatever goes on" (happenings: Happenings)
    with scenarios {
  with_office(() => {
    block_desk("ann")
    var held_up: List<Text> = [post_bill("ann")]
    deliverer = start_command("office deliver --watch")
    for at, happening in happenings {
      write_file("bill.pdf", "Letter {at}")
      match happening {
        :letter_for_ann => held_up.push(post_bill("ann"))
        :letter_for_bob => _ = post_bill("bob")
        :hold(choice) => hold_letter(held_up[Int(choice) % held_up.size])
        :quiet => wait(6s)
      }
    }

    wait(6s)
    expect deliverer.stderr().lines().map(line => copy line).sorted()
      == held_up.sorted().map(id => {
        "mailroom: {id} stays in the spool: \"office/desks/ann\": it isn't a folder"
      })

    deliverer.signal(:kill)
  })
}

test "a watcher prints a letter's dead ends for each trip that's held up, and at its end"
    with scenarios {
  with_office(() => {
    for person in ["ann", "bob"] { block_desk(person) }
    id = post_bill("ann carl")
    dead_end = dead_end_lines(id, "carl")
    watcher = start_command("office deliver --watch")
    wait(1s)

    // The first trip ends and the second begins between two of the watcher's passes.
    unblock_desk("ann")
    _ = succeed("deliver")
    _ = succeed("resend {id} bob carl")
    wait(1m)
    expect watcher.stdout() == dead_end.repeat(2)

    // Failing to read the letter doesn't make its dead ends news again.
    main_host().edit_disk(disk => { disk.denied = ["office/spool/{id}/letter.json"] })
    wait(6s)
    main_host().edit_disk(disk => { disk.denied = [] })
    wait(6s)
    expect watcher.stderr().contains("letter.json") and watcher.stdout() == dead_end.repeat(2)

    unblock_desk("bob")
    wait(6s)
    summary = "{id} delivered to 1 desk, and returned to the mailroom\n"
    expect watcher.stdout() == dead_end.repeat(2) + summary + dead_end
    watcher.signal(:kill)
  })
}

const moved = `mailroom: "office" was moved or replaced` + "\n"

fn rename(from: Str, to: Str) {
  main_host().run_function(() => io.Folder.open_to_edit(".").rename(from, to))
}

test "a watcher stops once its office has been restored from a backup" with scenarios {
  with_office(() => {
    watcher = start_command("office deliver --watch")
    wait(1s)
    rename("office", "old")
    _ = succeed("rules company")
    _ = post_bill("ann")
    expect watcher.wait_for_exit(10s) == 1 and watcher.stderr() == moved
  })
}

type Loss = moved | replaced | replaced_by_file | deleted | parent_replaced | relinked

test "however and whenever OFFICE stops naming its folder, a watcher says so and stops"
    with scenarios {
  set_time_limit(120s)
  with_office(() => {
    loss = each(Loss.all)
    expect run_command("site/office rules company").exit_code == 0
    main_host().run_function(() => file_details.make_symlink("site/office", "current"))
    name = if loss is :relinked { "current" } else { "site/office" }
    watcher = start_command("{name} deliver --watch")
    wait(1s)

    // It's busy with this letter at first, and then idle.
    expect run_command("site/office post bill.pdf sales").exit_code == 0
    wait(each(0ms, 2ms, 5ms, 10ms, 20ms, 40ms, 1s, 5s))
    match loss {
      :moved | :replaced | :replaced_by_file => rename("site/office", "old")
      :deleted => main_host().run_function(() => {
        // A busy watcher may add to it meanwhile.
        while io.exists("site/office") {
          io.remove_tree("site/office") catch _ {}
        }
      })
      :parent_replaced => rename("site", "old")
      :relinked => main_host().run_function(() => {
        file_details.make_symlink("office", "next")
        rename("next", "current")
      })
    }

    if loss is :replaced_by_file { write_file("site/office", "not a folder") }
    if loss is :replaced | :parent_replaced {
      expect run_command("site/office rules company").exit_code == 0
    }

    expect watcher.wait_for_exit(10s) == 1
    expect watcher.stderr().ends_with(`mailroom: "` + name + `" was moved or replaced` + "\n")
  })
}

test "a watcher goes on while OFFICE still leads to its folder" with scenarios {
  with_office(() => {
    watcher = start_command("office deliver --watch")
    wait(1s)
    rename("office", "elsewhere")
    main_host().run_function(() => file_details.make_symlink("elsewhere", "office"))
    _ = succeed("rules company")
    wait(1m)
    id = post_bill("ann")
    wait(1s)
    expect (watcher.stdout(), watcher.stderr()) == ("{id} delivered to 1 desk\n", "")
    watcher.signal(:kill)
  })
}
