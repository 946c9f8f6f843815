// What the office's two locks are for. In each test one command stalls at any point, while others
// move its letter from tray to tray.
import io
import tasks
import server/scenarios { main_host }
import ./scene {
  block_desk, holders, mailroom, names_in, post_bill, stall, succeed, unblock_desk, unlink,
  with_office,
}

test "a stalled deliverer doesn't mistake a new letter for the one that it opened" with scenarios {
  with_office(() => {
    id = post_bill("ann")
    (result, _) = stall("deliver", () => {
      _ = succeed("deliver")
      if names_in("delivered") != [id] { return }

      // Once its folder is archived, the same post is a new letter with the same id.
      main_host().run_function(() => io.rename("office/delivered/{id}", "archived"))
      unlink("office/desks/ann/{id}-bill.pdf")
      expect post_bill("ann") == id
    })

    expect (result.exit_code, result.stderr) == (0, "")
    _ = succeed("deliver")
    expect holders() == "ann" and names_in("delivered") == [id]
  })
}

test "a stalled deliverer leaves a letter alone once it has returned" with scenarios {
  with_office(() => {
    id = post_bill("ann nobody")
    (result, other) = stall("deliver", () => succeed("deliver"))

    expect (result.exit_code, result.stderr) == (0, "")
    expect (result.stdout + (other else "")).count("returned to the mailroom") == 1
    expect holders() == "ann" and names_in("returned") == [id]
  })
}

test "a stalled resend leaves a letter alone once another has sent it on" with scenarios {
  with_office(() => {
    id = post_bill("nobody")
    _ = succeed("deliver")

    // This holds the next trip up halfway. Readdressing it then would count Bob as served.
    block_desk("bob")
    (first, second) = stall("resend {id} export", () => {
      resent = mailroom("resend {id} export")
      _ = mailroom("deliver")
      resent
    })

    if second is some(other) {
      (winner, loser) = if first.exit_code == 0 { (first, other) } else { (other, first) }
      expect winner.stdout == "{id} is back in the spool\n" and loser.exit_code == 1
      expect loser.stderr.ends_with("there's no letter {id} in returned/\n")
    }

    unblock_desk("bob")
    expect succeed("deliver") == "{id} delivered to 2 desks\n" and holders() == "ann bob"
  })
}

test "no letter enters the spool while someone else has the intake locked" with scenarios {
  with_office(() => {
    id = post_bill("nobody")
    _ = succeed("deliver")

    (result, _) = stall(
      each("resend {id}", "post bill.pdf ann"),
      () => main_host().run_function(() => {
        top = io.Folder.open_to_edit("office")
        _intake = top.subfolder("drafts").lock(0s) catch io.Error { reason: :busy, .. } { return }
        before = top.list_names("spool")
        expect tasks.sleep(20s) is :woke  // The stall ends in this time.
        expect top.list_names("spool") == before
      }),
    )

    expect result.exit_code == 0 and names_in("spool").size == 1
  })
}

test "a resend waits for whoever still holds the returned letter" with scenarios {
  with_office(() => {
    id = post_bill("nobody")
    (_, resent) = stall("deliver", () => {
      if names_in("returned") != [id] { return false }
      expect mailroom("resend {id} ann").exit_code == 0
      true
    })

    _ = succeed("deliver")
    expect holders() == if resent == true { "ann" } else { "" }
  })
}
