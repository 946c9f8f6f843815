// A watching deliverer whose office is taken from under it.
import io
import server/scenarios { main_host, start_command, wait }
import ./scene { post_bill, succeed, with_office }

const moved = `mailroom: "office" was moved or replaced` + "\n"

fn rename(from: Str, to: Str) {
  main_host().run_function(() => io.Folder.open_to_edit(".").rename(from, to))
}

test "a watcher stops once its office has been restored from a backup" with scenarios {
  with_office(() => {
    watcher = start_command("office deliver --watch")
    wait(1s)
    rename("office", "old")
    _ = succeed("rules company")
    _ = post_bill("ann")
    expect watcher.wait_for_exit(10s) == 1 and watcher.stderr() == moved
  })
}
