// Runs a deliverer over the spool, and reports what happens to each letter.
import io
import tasks
import unix { Watcher }
import ./delivery { Deliverer }
import ./office { Office }
import ./receipts

// No event says that a dead deliverer's letter is free, or that a desk has been mended.
const retry_interval = 5s

// The lines that say why letters are still in the spool, by each letter's id.
type Troubles = Map<Text, Set<Text>>

// Tries each letter that's waiting. Returns false if trouble kept any in the spool.
pub fn once(path: Path) -> Bool {
  var deliverer = Deliverer.new(Office.open(path))
  pass(edit deliverer, Map()).is_empty()
}

// Delivers letters as they arrive. It needs no orderly stop, since it's safe to kill at any point.
pub fn watch(path: Path) {
  var deliverer = Deliverer.new(Office.open(path)), troubles: Troubles = Map()

  // The watch begins before the first pass, so that no letter can arrive unseen between the two.
  spool: Path = "{path}/spool"
  watcher = match Watch.open() {
    :ok(opened) => opened
    :failed(reason) => fail io.error(spool, reason)
  }

  if Watch.add(watcher, spool) is :failed(reason) { fail io.error(spool, reason) }
  while not tasks.is_canceled() {
    troubles = pass(edit deliverer, troubles)
    tasks.limit_waits(retry_interval, () => wait_for_arrival(watcher, spool))
  }
}

fn wait_for_arrival(watcher: Watcher, spool: Path) {
  loop {
    match Watch.read(watcher) {
      :ok(changes) => if changes.any(change => change.kind is :moved_here | :events_lost) { return }
      :timed_out | :canceled => return
      :failed(reason) => fail io.error(spool, reason)
      :malformed => fail io.error(spool, :other)
    }
  }
}

// Tries each letter once, and returns the troubles. It logs those that weren't already `known`.
fn pass(edit deliverer: Deliverer, known: Troubles) -> Troubles {
  var troubles: Troubles = Map()
  for id in deliverer.waiting_letters() {
    reported = known.get(id) else Set<Text>()
    found = attempt(edit deliverer, id) else {
      if not reported.is_empty() { troubles[id] = reported }  // Nothing says that they're mended.
      continue
    }

    for trouble in found {
      line: LogLine = "mailroom: {id} stays in the spool: {trouble}"
      if not reported.has("{line}") { Log.line(line) }
      troubles.get_or_insert(id, Set()).add("{line}")
    }
  }

  troubles
}

// Returns what kept the letter in the spool, or none if it's another deliverer's. Trouble with one
// letter never stops the others.
fn attempt(edit deliverer: Deliverer, id: Str) -> List<LogLine>? {
  outcome = deliverer.deliver(id) catch e { return ["{e}"] }
  match outcome {
    :not_ours => none
    :held_up(failures) => failures.map(failure => failure.text())
    :finished(plan) => {
      Console.print("{id} {receipts.summary(plan)}")
      for dead_end in plan.dead_ends { Console.print("{id} dead end: {dead_end.describe()}") }

      []
    }
  }
}
