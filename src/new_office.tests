// Where an office can be made, and the modes and groups that its folders get.
import file_details
import io
import unix
import server/scenarios { main_host, power_loss, read_file, run_command }
import ./scene { post_bill, refusal, succeed, with_office }

// Makes a new office under this umask, with a letter in each tray, and returns its folders' modes.
fn modes_under(umask: Int) -> List<(Text, Int)> {
  main_host().edit_disk(disk => { disk.default_umask = umask })
  main_host().run_function(() => io.remove_tree("office"))
  _ = succeed("rules company")
  _ = post_bill("ann")
  _ = post_bill("bob nobody")
  _ = succeed("deliver")
  _ = post_bill("sales")

  main_host().run_function(() => {
    top = io.Folder.open_to_read("office")
    below = top.walk("", _ => true).filter(entry => entry.stat.kind is :folder)
    paths = ["office"] + below.map(entry => "office/{entry.name}")
    paths.map(path => (copy path, metadata_of(path).mode))
  })
}

fn metadata_of(path: Str) -> unix.Metadata {
  found =
    main_host().run_function(() => file_details.metadata_in(io.Folder.open_to_read("."), path))
  found else panic("it's there")
}

test "with no umask, other users can reach their desks, but can't make or swap one" with scenarios {
  with_office(() => {
    modes = modes_under(0)
    expect modes.has(("office", 0o775)) and modes.has(("office/desks", 0o775))
  })
}

test "under any umask, other users may change no folder, and see into no desk or tray"
    with scenarios {
  with_office(() => {
    for (path, mode) in modes_under(each(0..=0o077)) {
      forbidden = if path is "office" | "office/desks" { 0o002 } else { 0o007 }
      expect (path, mode & forbidden) == (path, 0)
    }
  })
}

test "an office can be set up in a folder that's there, or below one that isn't" with scenarios {
  with_office(() => {
    path = each(".", "new/", "branches/north")
    expect run_command("{path} rules company").exit_code == 0
    expect run_command("{path} route ann").stdout == "ann\n"
  })
}

test "with no umask, other users can't swap the folders that are made above an office"
    with scenarios {
  with_office(() => {
    main_host().edit_disk(disk => { disk.default_umask = 0 })
    expect run_command("a/b/office rules company").exit_code == 0
    expect ["a", "a/b", "a/b/office"].map(path => metadata_of(path).mode) == [0o775, 0o775, 0o775]
  })
}

test "under any umask, new folders down to an office are 775 at most, and old ones stay"
    with scenarios {
  with_office(() => {
    folders = ["a", "a/b", "a/b/c", "a/b/c/office"]
    (umask, existing) = (each(0..=0o077), each(0..=folders.size))
    main_host().edit_disk(disk => { disk.default_umask = umask })
    main_host().run_function(() => {
      for path in folders[..existing] {
        here = io.Folder.open_to_edit(".")
        here.make_folders(path)
        file_details.set_metadata(here, path, mode: 0o777)
      }
    })

    spelling = each("a/b/c/office", "./a/b/./c/office/")
    expect run_command("{spelling} rules company").exit_code == 0
    for at, path in folders {
      // The office itself becomes sticky, or anyone could swap its desks.
      kept = if at == folders.size - 1 { 0o1777 } else { 0o777 }
      expect (path, metadata_of(path).mode)
        == (path, if at < existing { kept } else { 0o775 & ~umask })
    }
  })
}

// The simulated disk has no ACLs, so test/closed.py tries those.
const staff = 50
const inner_folders: List<Text> = ["rules", "drafts", "spool", "returned", "delivered", "desks"]

// Makes a folder that passes the group `staff` on to all that's made in it.
fn share_with_staff(path: Str) {
  main_host().run_function(() => {
    here = io.Folder.open_to_edit(".")
    here.make_folders(path)
    file_details.set_metadata(here, path, mode: 0o2775, group: staff)
    here.sync(path)
  })
}

test "whatever fails, a new office has no rules until it's closed to other groups" with scenarios {
  set_time_limit(120s)
  with_office(() => {
    share_with_staff(each("srv", "srv/office/spool"))
    _ = simulate(() => run_command("srv/office rules company"))
    if read_file("srv/office/rules/current") is none {
      expect run_command("srv/office rules company").exit_code == 0
    }

    power_loss()
    for name in inner_folders {
      expect (name, metadata_of("srv/office/{name}").group) == (name, 0)
    }
  })
}

test "a folder that can't be closed is named, and no rules are put in force" with scenarios {
  with_office(() => {
    path = each("new", "new/{each(inner_folders)}", "new/desks/ann")
    main_host().run_function(() => {
      here = io.Folder.open_to_edit(".")
      for name in inner_folders + ["desks/ann"] { here.make_folders("new/{name}", 0o770) }
      file_details.set_metadata(here, path, user: 2000, group: staff)
    })

    // Only root may take a folder from another user.
    main_host().edit_disk(disk => { disk.user = 1000 })
    expect run_command("new rules company")
      == refusal(`"` + path + `" can't be closed to other users: access is denied`)
    expect read_file("new/rules/current") is none
  })
}

test "a disk that ignores changes of mode can't hold a new office" with scenarios {
  with_office(() => {
    main_host().edit_disk(disk => { disk.fixed_mode = 0o755 })
    expect run_command("new rules company") == refusal(
      `"new/rules" can't be closed to other users: the disk or system doesn't support that`
    )
    expect read_file("new/rules/current") is none
  })
}

test "an office that has rules stays as it is" with scenarios {
  with_office(() => {
    paths = ["office", "office/desks/ann"] + inner_folders.map(name => "office/{name}")
    for path in paths { share_with_staff(path) }
    _ = succeed("rules company")
    for path in paths {
      expect (path, metadata_of(path).mode, metadata_of(path).group) == (path, 0o2775, staff)
    }
  })
}
