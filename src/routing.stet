// Works out which desks a letter's addresses lead to, and where they lead nowhere.
import graph { Graph }
import time { Date }
import ./rules { Name, Rules, Step }

// A name that passed the letter on, to its members or by a forward.
pub data Hop { name: Name, is_forward: Bool }

// How a letter got to `end`. It begins at one of the letter's addresses.
pub data Route { via: List<Hop>, end: Name }

pub type Reason = unknown_name | empty_group | closed_loop(names: List<Name>)
pub data DeadEnd { route: Route, reason: Reason }
pub data Routing { desks: List<Route>, dead_ends: List<DeadEnd> }

// `from` is the position of the visit that led here, and is none for an address.
data Visit { name: Name, step: Step, from: Size? }

pub fn route(rules: Rules, addresses: [Name], day: Date) -> Routing {
  visits = explore(rules, addresses, day)
  Routing { desks: find_desks(visits), dead_ends: find_stops(visits) + find_loops(visits) }
}

// Visits each name that the addresses lead to, once. The nearest come first, so that every route is
// a shortest one.
fn explore(rules: Rules, addresses: [Name], day: Date) -> List<Visit> {
  var search = Search {}
  search.visit(rules, addresses, day, none)

  var done: Size = 0
  while done < search.visits.size {
    next = copy search.visits[done].step.next()
    search.visit(rules, next, day, done)
    done += 1
  }

  search.visits
}

type Search { visits: List<Visit> = [], seen: Set<Name> = Set() }

fn Search.visit(edit self, rules: Rules, names: [Name], day: Date, from: Size?) {
  for name in names {
    if @seen.has(name) { continue }
    @seen.add(name)
    @visits.push(Visit { name, step: rules.step(name, day), from })
  }
}

fn route_to(visits: [Visit], at: Size) -> Route {
  var via = List<Hop>(), from = visits[at].from
  while from is some(earlier) {
    via.push(Hop { name: visits[earlier].name, is_forward: visits[earlier].step is :forward(_) })
    from = visits[earlier].from
  }

  via.reverse()
  Route { via, end: visits[at].name }
}

fn find_desks(visits: [Visit]) -> List<Route> {
  var desks = List<Route>()
  for at, visit in visits {
    if visit.step is :desk { desks.push(route_to(visits, at)) }
  }

  desks
}

// Finds the names that have no desk, and nobody to pass the letter on to.
fn find_stops(visits: [Visit]) -> List<DeadEnd> {
  var stops = List<DeadEnd>()
  for at, visit in visits {
    if visit.step is :desk or not visit.step.next().is_empty() { continue }
    reason: Reason = if visit.step is :unknown { :unknown_name } else { :empty_group }
    stops.push(DeadEnd { route: route_to(visits, at), reason })
  }

  stops
}

// Finds the loops from which no desk can be reached. A loop with a way out does no harm, as when
// someone forwards to their own department.
fn find_loops(visits: [Visit]) -> List<DeadEnd> {
  var positions = Map<Name, Int>()
  for at, visit in visits { positions[visit.name] = at }
  leads_to = Graph.of_lists(visits.map(visit => visit.step.next().map(name => positions[name])))
  reaches_desk = leads_to.ancestors(visits.map(visit => visit.step is :desk))

  var loops = Map<Int, List<Size>>()
  for at, cycle in leads_to.cycles() {
    if cycle is some(id) and not reaches_desk[at] { loops.get_or_insert(id, []).push(at) }
  }

  loops.map((_, members) => DeadEnd {
    route: route_to(visits, members[0]),
    reason: :closed_loop(members.map(at => visits[at].name)),
  })
}

// Shows a route as in `sales > ann (away) > bob`.
pub fn Route.describe(self) -> Text {
  var text = ""
  for hop in @via {
    text.add(if hop.is_forward { "{hop.name} (away) > " } else { "{hop.name} > " })
  }

  text + @end
}

pub fn DeadEnd.describe(self) -> Text {
  why = match @reason {
    :unknown_name => "no such name"
    :empty_group => "has no members"
    :closed_loop(names) => "loop with no real recipient, among {names.join(", ")}"
  }

  "{@route.describe()}: {why}"
}
