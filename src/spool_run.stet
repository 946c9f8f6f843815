// Runs a deliverer over the spool, and reports what happens to each letter.
import ./delivery { Deliverer }
import ./office { Office }
import ./receipts

// Tries each letter that's waiting. Returns false if any had to stay in the spool.
pub fn once(take office: Office) -> Bool {
  var deliverer = Deliverer.new(office), is_all_well = true
  for id in deliverer.waiting_letters() {
    for trouble in attempt(edit deliverer, id) {
      Log.line("mailroom: {id} stays in the spool: {trouble}")
      is_all_well = false
    }
  }

  is_all_well
}

// Returns what kept the letter in the spool. Trouble with one letter never stops the others.
fn attempt(edit deliverer: Deliverer, id: Str) -> List<LogLine> {
  outcome = deliverer.deliver(id) catch e { return ["{e}"] }
  match outcome {
    :not_ours => []
    :held_up(failures) => failures.map(failure => failure.text())
    :finished(plan) => {
      Console.print("{id} {receipts.summary(plan)}")
      for dead_end in plan.dead_ends { Console.print("{id} dead end: {dead_end.describe()}") }

      []
    }
  }
}
