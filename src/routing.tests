import random
import ./rules_file

fn january(day: Int) -> Date { Date.of(2027, 1, day) else panic("that's a date") }

fn ordinary(day: Int) -> Terms { Terms { day: january(day), is_personal: false } }
fn personal(day: Int) -> Terms { Terms { day: january(day), is_personal: true } }

fn described(text: Str, addresses: [Name], terms: Terms = ordinary(1)) -> List<Text> {
  routing = route(rules_file.parse(text), addresses, terms)
  routing.desks.map(desk => desk.describe())
    + routing.dead_ends.map(dead_end => dead_end.describe())
}

const company = """
  person ann bob carl
  department sales: ann export
  department export: ann bob
  role treasurer:
  forward ann 2027-01-10..2027-01-20: bob
  forward bob 2027-01-20..2027-01-25: ann
  forward bob 2027-01-30: sales
  """

test "someone in several groups gets one copy, by the shortest route" {
  expect described(company, ["sales", "export", "sales"]) == ["sales > ann", "export > bob"]
}

test "an absent person's mail goes to their stand-in" {
  expect described(company, ["ann"], ordinary(10)) == ["ann (away) > bob"]
}

test "a loop with a way out isn't a dead end" {
  expect described(company, ["bob"], ordinary(30)) == ["bob (away) > sales > ann"]
}

test "each dead end is reported, and doesn't keep the letter from others" {
  expect described(company, ["sales", "treasurer", "zed", "carl"], ordinary(20)) == [
    "carl",
    "treasurer: has no members",
    "zed: no such name",
    "sales > ann: loop with no real recipient, among ann, bob",
  ]
}

test "a forward to oneself is a loop" {
  expect described("person ann\nforward ann 2027-01-01: ann", ["ann"])
    == ["ann: loop with no real recipient, among ann"]
}

test "a long chain of groups doesn't run out of stack" {
  chain = List.filled_by(50_000, i => "group g{i}: g{i + 1}\n").join("")
  routing = route(rules_file.parse("{chain}person g50000"), ["g0"], ordinary(1))
  expect routing.desks.map(desk => desk.via.size) == [50_000]
}

test "a personal letter waits on the desks of those who are away, though they forward in a loop" {
  expect described(company, ["sales", "carl"], personal(20))
    == ["carl", "sales > ann (back on 2027-01-21)", "sales > export > bob (back on 2027-01-26)"]
}

test "forwards that overlap or adjoin are one absence, in whatever order they're written" {
  (absences, shown) = each(
    (["2027-01-01..2027-01-08", "2027-01-10.."], "ann"),
    (["2027-01-09", "2027-01-11.."], "ann (back on 2027-01-10)"),
    (["2027-01-11..2027-01-31", "2027-01-10", "2027-01-09"], "ann (back on 2027-02-01)"),
    (["2027-01-01..2028-02-28", "2027-01-05..2027-01-12"], "ann (back on 2028-02-29)"),
    (["2027-01-09..2027-01-12", "2027-01-09..2027-12-31"], "ann (back on 2028-01-01)"),
    (["2027-01-09..9999-12-30"], "ann (back on 9999-12-31)"),
    (["2027-01-09..9999-12-30", "9999-12-31"], "ann: away with no last day"),
    (["2027-01-10..", "2027-01-09"], "ann: away with no last day"),
  )

  lines = absences.map(days => "forward ann {days}: bob\n")
  written = if each(false, true) { lines.reversed() } else { lines }
  expect described("person ann bob\n{written.join("")}", ["ann"], personal(9)) == [shown]
}

test "a personal letter goes to a group's own members, unless the group is away for good" {
  text = """
    person ann bob eve
    group hr: ann
    group closed: ann bob
    group empty:
    forward hr 2027-01-01..2027-01-31: eve
    forward empty 2027-01-01..2027-01-31: eve
    forward closed 2027-01-01..: eve
    """

  expect described(text, ["closed", "hr", "empty"], personal(9))
    == ["hr > ann", "closed: away with no last day", "empty: has no members"]
}

// The model. With so few names and days, generated rules are full of overlaps and loops.
type Who = ann | bob | carl | sales | export | boss
type Day = Int where 1 <= it <= 3

data Absence { who: Who, first: Day, extra_days: Day?, to: Who }
data Company { members: List<(Who, Who)>, absences: List<Absence> }
data Trip { day: Day, is_personal: Bool }

fn Who.is_person(self) -> Bool { self is :ann | :bob | :carl }

fn Company.text(self) -> Text {
  var text = "person ann bob carl\n"
  for group in Who.all.filter(who => not who.is_person()) {
    members = @members.filter(pair => pair.0 == group).map(pair => pair.1.name)
    text.add("group {group.name}: {members.join(" ")}\n")
  }

  for absence in @absences {
    last = if absence.extra_days is some(days) { "{january(absence.first + days - 1)}" } else { "" }
    text.add("forward {absence.who.name} {january(absence.first)}..{last}: {absence.to.name}\n")
  }

  text
}

fn Company.stand_ins(self, who: Who, day: Int) -> List<Who> {
  @absences
    .filter(absence => absence.who == who and absence.first <= day)
    .filter(absence => day < absence.first + (absence.extra_days else 99))
    .map(absence => absence.to)
}

// Every absence that has a last day is over by the 9th.
fn Company.first_day_in(self, who: Who, day: Day) -> Int? {
  for later in day..=9 {
    if @stand_ins(who, later).is_empty() { return later }
  }

  none
}

fn Company.takes_own_mail(self, who: Who, trip: Trip) -> Bool {
  day_in = @first_day_in(who, trip.day)
  if trip.is_personal { day_in is not none } else { day_in == trip.day }
}

fn Company.is_at_desk(self, who: Who, trip: Trip) -> Bool {
  who.is_person() and @takes_own_mail(who, trip)
}

fn Company.passes(self, from: Who, to: Who, trip: Trip) -> Bool {
  if @takes_own_mail(from, trip) {
    not from.is_person() and @members.has((from, to))
  } else {
    not trip.is_personal and @stand_ins(from, trip.day).has(to)
  }
}

// Everyone who is one or more steps from `start`.
fn Company.beyond(self, start: Who, trip: Trip) -> List<Who> {
  var found = List<Who>()
  for _ in Who.all {
    found = Who.all.filter(to => ([start] + found).any(from => @passes(from, to, trip)))
  }

  found
}

fn named(name: Str) -> Who { Who.from_name(name) else panic("{name} is in no rule") }

fn Company.expect_true_route(self, found: Route, addresses: [Who], trip: Trip) {
  path = found.via.map(hop => named(hop.name)) + [named(found.end)]
  expect addresses.has(path[0])
  for at, hop in found.via {
    expect @passes(path[at], path[at + 1], trip)
    expect hop.is_forward == not (trip.is_personal or @stand_ins(path[at], trip.day).is_empty())
  }
}

test "routing agrees with a slow model" (model: Company, addresses: List<Who>, day: Day) {
  trip = Trip { day, is_personal: each(false, true) }
  terms = Terms { day: january(day), is_personal: trip.is_personal }
  names = addresses.map(who => rules.parse_name(who.name))
  routing = route(rules_file.parse(model.text()), names, terms)
  reached = Who.all.filter(
    who => addresses.any(address => address == who or model.beyond(address, trip).has(who))
  )

  expect routing.desks.map(desk => desk.end).sorted().join(" ")
    == reached.filter(who => model.is_at_desk(who, trip)).map(who => who.name).join(" ")

  // A name is stuck if it has no desk and leads to none. Every such name has to be reported, unless
  // all it does is pass the letter on to others that are stuck.
  stuck = reached.filter(who => {
    ahead = model.beyond(who, trip)
    not ([who] + ahead).any(other => model.is_at_desk(other, trip))
      and (ahead.is_empty() or ahead.has(who))
  })

  reported = routing.dead_ends.flat_map(dead_end => if dead_end.reason is :closed_loop(among) {
    copy among
  } else {
    [dead_end.route.end]
  })

  expect reported.sorted().join(" ") == stuck.map(who => who.name).sorted().join(" ")
  expect addresses.is_empty() or not routing.desks.is_empty() or not routing.dead_ends.is_empty()
  for found in routing.desks + routing.dead_ends.map(dead_end => dead_end.route) {
    model.expect_true_route(found, addresses, trip)
  }

  for desk in routing.desks {
    back = model.first_day_in(named(desk.end), day) else panic("{desk.end} will never read it")
    expect desk.back_on == if back == day { none } else { january(back) }
  }

  for dead_end in routing.dead_ends {
    is_gone = model.first_day_in(named(dead_end.route.end), day) is none
    expect (dead_end.reason is :away_for_good) == (trip.is_personal and is_gone)
    expect dead_end.route.back_on is none
  }
}

// A larger model, in which each name is a number. A person who passes mail on does so by a forward.
data Tangle { is_person: List<Bool>, next: List<List<Int>> }

// Most links are to a close number, which makes long chains, and loops that lead into other loops.
fn Tangle.draw(edit rng: random.Rng) -> Tangle {
  size = 1 + rng.below(40)
  reach = 1 + rng.below(8)
  Tangle {
    is_person: List.filled_by(size, _ => rng.below(2) == 0),
    next: List.filled_by(size, from => {
      count = if rng.below(12) == 0 { 0 } else { 1 + rng.below(3) }
      List.filled_by(count, _ => (from + rng.below(reach + 3) - 2).floor_mod(size))
    }),
  }
}

fn Tangle.text(self) -> Text {
  var text = ""
  for at, next in @next {
    listed = next.map(to => "{to}").join(" ")
    text.add(if @is_person[at] { "person {at}\n" } else { "group {at}: {listed}\n" })
    if @is_person[at] and not next.is_empty() { text.add("forward {at} 2027-01-01: {listed}\n") }
  }

  text
}

fn Tangle.has_desk(self, at: Int) -> Bool { @is_person[at] and @next[at].is_empty() }

const no_way = 1000

// The fewest steps, from one up, that lead from each name to each other.
fn Tangle.distances(self) -> List<List<Int>> {
  size = @next.size
  var steps = @next.map(next => List.filled_by(size, to => if next.has(to) { 1 } else { no_way }))
  for via in 0..size {
    for from in 0..size {
      for to in 0..size {
        steps[from][to] = min(steps[from][to], steps[from][via] + steps[via][to])
      }
    }
  }

  steps
}

fn number(name: Str) -> Int { name.to_int() else panic("{name} is in no rule") }

test "among many names, each loop is reported apart, and each route is a shortest" (seed: u64) {
  var rng = random.new(seed)
  tangle = Tangle.draw(edit rng)
  routing = route(rules_file.parse(tangle.text()), ["0"], ordinary(1))

  steps = tangle.distances()
  reached = List.filled_by(steps.size, at => at).filter(at => at == 0 or steps[0][at] < no_way)
  desks = reached.filter(at => tangle.has_desk(at))
  expect routing.desks.map(desk => number(desk.end)).sorted() == desks

  loops = reached
    .filter(at => steps[at][at] < no_way and desks.all(desk => steps[at][desk] == no_way))
    .map(at => reached.filter(other => steps[at][other] < no_way and steps[other][at] < no_way))

  reported = routing.dead_ends.filter_map(dead_end => {
    :closed_loop(among) = dead_end.reason else return none
    expect among.has(dead_end.route.end)
    among.map(name => number(name)).sorted()
  })

  expect reported.sorted() == Set.of(loops).keys().sorted()
  for found in routing.desks + routing.dead_ends.map(dead_end => dead_end.route) {
    expect found.via.size == if found.end == "0" { 0 } else { steps[0][number(found.end)] }
  }
}

test "a long loop is one dead end, though the letter reaches somebody else" {
  ring = List.filled_by(50_000, i => "group g{i}: g{(i + 1) % 50_000}\n").join("")
  routing = route(rules_file.parse("{ring}person ann"), ["ann", "g0"], ordinary(1))
  expect routing.desks.size == 1
  expect routing.dead_ends is [DeadEnd { reason: :closed_loop(among), .. }] and among.size == 50_000
}
