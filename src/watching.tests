// A watching deliverer whose office is taken from under it.
import file_details
import io
import server/scenarios { main_host, run_command, start_command, wait, write_file }
import ./scene { post_bill, succeed, with_office }

const moved = `mailroom: "office" was moved or replaced` + "\n"

fn rename(from: Str, to: Str) {
  main_host().run_function(() => io.Folder.open_to_edit(".").rename(from, to))
}

test "a watcher stops once its office has been restored from a backup" with scenarios {
  with_office(() => {
    watcher = start_command("office deliver --watch")
    wait(1s)
    rename("office", "old")
    _ = succeed("rules company")
    _ = post_bill("ann")
    expect watcher.wait_for_exit(10s) == 1 and watcher.stderr() == moved
  })
}

type Loss = moved | replaced | replaced_by_file | deleted | parent_replaced | relinked

test "however and whenever OFFICE stops naming its folder, a watcher says so and stops"
    with scenarios {
  set_time_limit(120s)
  with_office(() => {
    loss = each(Loss.all)
    expect run_command("site/office rules company").exit_code == 0
    main_host().run_function(() => file_details.make_symlink("site/office", "current"))
    name = if loss is :relinked { "current" } else { "site/office" }
    watcher = start_command("{name} deliver --watch")
    wait(1s)

    // It's busy with this letter at first, and then idle.
    expect run_command("site/office post bill.pdf sales").exit_code == 0
    wait(each(0ms, 2ms, 5ms, 10ms, 20ms, 40ms, 1s, 5s))
    match loss {
      :moved | :replaced | :replaced_by_file => rename("site/office", "old")
      :deleted => main_host().run_function(() => {
        // A busy watcher may add to it meanwhile.
        while io.exists("site/office") {
          io.remove_tree("site/office") catch _ {}
        }
      })
      :parent_replaced => rename("site", "old")
      :relinked => main_host().run_function(() => {
        file_details.make_symlink("office", "next")
        rename("next", "current")
      })
    }

    if loss is :replaced_by_file { write_file("site/office", "not a folder") }
    if loss is :replaced | :parent_replaced {
      expect run_command("site/office rules company").exit_code == 0
    }

    expect watcher.wait_for_exit(10s) == 1
    expect watcher.stderr().ends_with(`mailroom: "` + name + `" was moved or replaced` + "\n")
  })
}

test "a watcher goes on while OFFICE still leads to its folder" with scenarios {
  with_office(() => {
    watcher = start_command("office deliver --watch")
    wait(1s)
    rename("office", "elsewhere")
    main_host().run_function(() => file_details.make_symlink("elsewhere", "office"))
    _ = succeed("rules company")
    wait(1m)
    id = post_bill("ann")
    wait(1s)
    expect (watcher.stdout(), watcher.stderr()) == ("{id} delivered to 1 desk\n", "")
    watcher.signal(:kill)
  })
}
