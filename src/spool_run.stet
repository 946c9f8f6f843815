// Runs a deliverer over the spool, and reports what happens to each letter.
import io
import tasks
import unix { Watcher }
import ./delivery { Deliverer }
import ./letters { Plan }
import ./office { Office }
import ./receipts

// No event says that a dead deliverer's letter is free, that a desk has been mended, or that the
// office has been moved.
const retry_interval = 5s

// What's been reported of a letter that's still in the spool: the lines that say why, and the plan
// whose dead ends were printed. A resent letter has a new plan.
data Reported { reasons: Set<Text> = Set(), plan: Plan? = none }

// These are by each letter's id.
type Troubles = Map<Text, Reported>

// Tries each letter that's waiting. Returns false if trouble kept any in the spool.
pub fn once(path: Path) -> Bool {
  var deliverer = Deliverer.new(Office.open(path))
  pass(edit deliverer, Map()).is_empty()
}

// Delivers letters as they arrive. It needs no orderly stop, since it's safe to kill at any point.
pub fn watch(path: Path) {
  var deliverer = Deliverer.new(Office.open(path))
  watch_spool(edit deliverer, path) catch io.Error(e) {
    check_is_at(deliverer.office, path)  // That may be why it failed.
    fail e
  }
}

fn watch_spool(edit deliverer: Deliverer, path: Path) {
  // The watch begins before the first pass, so that no letter can arrive unseen between the two.
  spool: Path = "{path}/spool"
  watcher = match Watch.open() {
    :ok(opened) => opened
    :failed(reason) => fail io.error(spool, reason)
  }

  if Watch.add(watcher, spool) is :failed(reason) { fail io.error(spool, reason) }

  var troubles: Troubles = Map()
  while not tasks.is_canceled() {
    check_is_at(deliverer.office, path)
    troubles = pass(edit deliverer, troubles)
    tasks.limit_waits(retry_interval, () => wait_for_arrival(watcher, spool))
  }
}

pub data Moved { name: Text }

pub Moved is Shown {
  fn text(self) -> LogLine { "{@name} was moved or replaced" }
}

// An open office goes wherever its folder does. This fails unless `path` still leads there.
fn check_is_at(office: Office, path: Path) {
  if not (io.stat(path) is some(named)
      and office.top.stat() is some(opened)
      and named.is_same_file(opened)) {
    fail Moved { name: office.top.name }
  }
}

fn wait_for_arrival(watcher: Watcher, spool: Path) {
  loop {
    match Watch.read(watcher) {
      :ok(changes) => if changes.any(change => change.kind is :moved_here | :events_lost) { return }
      :timed_out | :canceled => return
      :failed(reason) => fail io.error(spool, reason)
      :malformed => fail io.error(spool, :other)
    }
  }
}

// Tries each letter once, and returns the troubles. It reports those that weren't already `known`.
fn pass(edit deliverer: Deliverer, known: Troubles) -> Troubles {
  var troubles: Troubles = Map()
  for id in deliverer.waiting_letters() {
    reported = attempt(edit deliverer, id, known.get(id) else Reported {})
    if not reported.reasons.is_empty() { troubles[id] = reported }
  }

  troubles
}

// Tries a letter, reports what's new, and returns all that's been reported of what still keeps it
// in the spool. Trouble with one letter never stops the others.
fn attempt(edit deliverer: Deliverer, id: Str, known: Reported) -> Reported {
  outcome = deliverer.deliver(id) catch e {
    return Reported { ..known, reasons: log_reasons(id, ["{e}"], known) }
  }

  match outcome {
    :not_ours => known  // Nothing says that it's mended.
    :held_up(plan, failures) => {
      if known.plan != plan { print_dead_ends(id, plan) }
      Reported { reasons: log_reasons(id, failures.map(failure => failure.text()), known), plan }
    }
    :finished(plan) => {
      Console.print("{id} {receipts.summary(plan)}")
      print_dead_ends(id, plan)
      Reported {}
    }
  }
}

// Logs the reasons that weren't already `known`, and returns the lines for all of them.
fn log_reasons(id: Str, reasons: [LogLine], known: Reported) -> Set<Text> {
  var lines = Set<Text>()
  for reason in reasons {
    line: LogLine = "mailroom: {id} stays in the spool: {reason}"
    if not known.reasons.has("{line}") { Log.line(line) }
    lines.add("{line}")
  }

  lines
}

fn print_dead_ends(id: Str, plan: Plan) {
  for dead_end in plan.dead_ends { Console.print("{id} dead end: {dead_end.describe()}") }
}
