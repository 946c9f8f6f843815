// Works out which desks a letter's addresses lead to, and where they lead nowhere.
part dead_ends, proofs/dead_ends

import time { Date }
import ./reach { Edge }
import ./rules { Name, Rules, Step, Terms }

// A name that passed the letter on, to its members or by a forward.
pub data Hop { name: Name, is_forward: Bool }

// How a letter got to `end`. It begins at one of the letter's addresses. `back_on` is for a
// personal letter that waits on the desk of someone who's away.
pub data Route { via: List<Hop>, end: Name, back_on: Date? = none }

pub type Reason = unknown_name | empty_group | closed_loop(names: List<Name>) | away_for_good
pub data DeadEnd { route: Route, reason: Reason }
pub data Routing { desks: List<Route>, dead_ends: List<DeadEnd> }

// `from` is the position of the visit that led here, and is none for an address.
data Visit { name: Name, step: Step, from: Size? }

// Whether the rules pass a letter along this route on those terms, from one of its addresses.
pub spec fn is_true_route(rules: Rules, addresses: [Name], terms: Terms, way: Route) -> Bool {
  addresses.has(name_at(way, 0)) and every at, hop in way.via {
    rules.step(hop.name, terms).next().has(name_at(way, at + 1))
      and hop.is_forward == (rules.step(hop.name, terms) is :forward(_))
  }
}

// Whether this route leads from one of the addresses only through groups, to their own members.
pub spec fn is_by_membership(rules: Rules, addresses: [Name], way: Route) -> Bool {
  addresses.has(name_at(way, 0)) and every at, hop in way.via {
    rules.is_member(name_at(way, at + 1), hop.name) and not hop.is_forward
  }
}

spec fn name_at(way: Route, at: Int) -> Name {
  if 0 <= at < way.via.size { way.via[at].name } else { way.end }
}

pub spec fn is_one_each(desks: [Route]) -> Bool {
  every i in 0..desks.size {
    every j in 0..i { desks[i].end != desks[j].end }
  }
}

// A trap is a set of names that has no desk in it, and passes mail to nobody outside it. So a name
// is stuck just if no desk can be reached from it.
pub spec fn is_stuck(rules: Rules, terms: Terms, name: Name) -> Bool {
  any trap: List<Name> { is_trap(rules, terms, trap) and trap.has(name) }
}

spec fn is_trap(rules: Rules, terms: Terms, names: [Name]) -> Bool {
  every name in names {
    rules.step(name, terms) is not :desk(_)
      and every next in rules.step(name, terms).next() { names.has(next) }
  }
}

// Whether the rules pass a letter along this route, back to where it began.
spec fn is_loop(rules: Rules, terms: Terms, way: Route) -> Bool {
  way.via.size > 0 and is_true_route(rules, [way.end], terms, way)
}

spec fn is_in_reported_loop(dead_ends: [DeadEnd], name: Name) -> Bool {
  any dead_end in dead_ends { dead_end.reason is :closed_loop(names) and names.has(name) }
}

spec fn is_stop(step: Step) -> Bool { step is not :desk(_) and step.next().is_empty() }

spec fn is_reported_stop(dead_ends: [DeadEnd], name: Name, step: Step) -> Bool {
  any dead_end in dead_ends {
    dead_end.route.end == name
      and dead_end.reason == match step {
        :unknown => :unknown_name
        :away_for_good => :away_for_good
        else => :empty_group
      }
  }
}

pub fn route(rules: Rules, addresses: [Name], terms: Terms) -> Routing {
  // Nobody is listed twice.
  claim is_one_each(result.desks)

  // Everyone who is listed keeps the letter at their desk, and the route to them is true.
  claim every desk in result.desks {
    rules.step(desk.end, terms) == :desk(desk.back_on)
      and is_true_route(rules, addresses, terms, desk)
  }

  // Nobody is left out, if any route leads to their desk.
  claim every way: Route {
    if is_true_route(rules, addresses, terms, way) and rules.step(way.end, terms) is :desk(_) {
      any desk in result.desks { desk.end == way.end }
    }
  }

  // If the letter can get stuck anywhere, there's a dead end, whoever else it reaches.
  claim every way: Route {
    if is_true_route(rules, addresses, terms, way) and is_stuck(rules, terms, way.end) {
      not result.dead_ends.is_empty()
    }
  }

  // Each name that it reaches on a loop with no real recipient is reported as being on one.
  claim every way: Route {
    every circle: Route {
      if is_true_route(rules, addresses, terms, way)
          and is_stuck(rules, terms, way.end)
          and is_loop(rules, terms, circle)
          and circle.end == way.end {
        is_in_reported_loop(result.dead_ends, way.end)
      }
    }
  }

  // So is each unknown name, each empty group and each name that's away for good, as what it is.
  claim every way: Route {
    if is_true_route(rules, addresses, terms, way) and is_stop(rules.step(way.end, terms)) {
      is_reported_stop(result.dead_ends, way.end, rules.step(way.end, terms))
    }
  }

  // No dead end is a false alarm: the letter does get there, and no desk can be reached from there.
  claim every dead_end in result.dead_ends {
    is_true_route(rules, addresses, terms, dead_end.route)
      and is_stuck(rules, terms, dead_end.route.end)
  }

  visits = explore(rules, addresses, terms)
  prove every way: Route {
    if is_true_route(rules, addresses, terms, way) { has_visited(visits, way.end) }
  } by {
    route_is_visited(rules, addresses, terms, visits, way, way.via.size)
  }

  Routing {
    desks: find_desks(visits),
    dead_ends: find_dead_ends(visits, proof_only(rules), proof_only(terms)),
  }
}

spec fn has_visited(visits: [Visit], name: Name) -> Bool {
  any visit in visits { visit.name == name }
}

spec fn has_no_repeats(visits: [Visit]) -> Bool {
  every i in 0..visits.size {
    every j in 0..i { visits[i].name != visits[j].name }
  }
}

// Each visit is to an address, or to a name that an earlier visit passes the letter on to.
spec fn is_trail(rules: Rules, addresses: [Name], terms: Terms, visits: [Visit]) -> Bool {
  every at, visit in visits {
    visit.step == rules.step(visit.name, terms) and match visit.from {
      none => addresses.has(visit.name)
      some(from) => from < at and visits[from].step.next().has(visit.name)
    }
  }
}

// Visits each name that the addresses lead to, once. The nearest come first, so that every route is
// a shortest one.
fn explore(rules: Rules, addresses: [Name], terms: Terms) -> List<Visit> {
  claim is_trail(rules, addresses, terms, result)
  claim has_no_repeats(result)

  claim every name in addresses { has_visited(result, name) }
  claim every visit in result {
    every name in visit.step.next() { has_visited(result, name) }
  }

  var search = Search {}
  search.visit(rules, addresses, terms, none)

  var done: Size = 0
  while done < search.visits.size {
    invariant every at in 0..done {
      every name in search.visits[at].step.next() { search.seen.has(name) }
    }

    next = copy search.visits[done].step.next()
    search.visit(rules, next, terms, done)
    done += 1
  }

  search.visits
}

type Search { visits: List<Visit> = [], seen: Set<Name> = Set() }
  claim every name: Name { @seen.has(name) == has_visited(@visits, name) }
  claim has_no_repeats(@visits)

fn Search.visit(edit self, rules: Rules, names: [Name], terms: Terms, from: Size?) {
  claim @visits.size >= old @visits.size
  claim every at in 0..old @visits.size { @visits[at] == (old @visits)[at] }
  claim every at in old @visits.size..@visits.size {
    names.has(@visits[at].name)
      and @visits[at].from == from
      and @visits[at].step == rules.step(@visits[at].name, terms)
  }

  claim every name: Name {
    @seen.has(name) == ((old @seen).has(name) or names.has(name))
  }

  for name in names {
    if @seen.has(name) { continue }
    @seen.add(name)
    @visits.push(Visit { name, step: rules.step(name, terms), from })
  }
}

proof fn route_is_visited(
  rules: Rules,
  addresses: [Name],
  terms: Terms,
  visits: [Visit],
  way: Route,
  at: Int,
) {
  require is_trail(rules, addresses, terms, visits), 0 <= at <= way.via.size
  require every name in addresses { has_visited(visits, name) }
  require every visit in visits {
    every name in visit.step.next() { has_visited(visits, name) }
  }

  claim if is_true_route(rules, addresses, terms, way) { has_visited(visits, name_at(way, at)) }

  if at > 0 {
    route_is_visited(rules, addresses, terms, visits, way, at - 1)
  }
}

// The positions of the visits that led to this one, from an address on.
fn path_to(visits: [Visit], at: Size) -> List<Size> {
  claim result.last() == at and every step in result { step < visits.size }
  claim visits[result[0]].from is none
  claim every i in 1..result.size { visits[result[i]].from == result[i - 1] }

  var path: List<Size> = [at], here = at
  while visits[here].from is some(earlier) {
    invariant path.size > 0 and path[0] == at and path[path.size - 1] == here
    invariant every i in 1..path.size {
      path[i - 1] < visits.size and visits[path[i - 1]].from == path[i]
    }

    path.push(earlier)
    here = earlier
  }

  path.reversed()
}

// Whether the route begins at an address, and each hop is a visit that led to the next name.
spec fn follows(visits: [Visit], way: Route) -> Bool {
  (any visit in visits { visit.from is none and visit.name == name_at(way, 0) })
    and every at, hop in way.via {
      any visit in visits {
        visit.name == name_at(way, at + 1)
          and visit.from is some(from)
          and from < visits.size
          and visits[from].name == hop.name
          and hop.is_forward == (visits[from].step is :forward(_))
      }
    }
}

fn route_to(visits: [Visit], at: Size) -> Route {
  claim result.end == visits[at].name
  claim if visits[at].step is :desk(back_on) { result.back_on == back_on }
  claim follows(visits, result)

  path = path_to(visits, at)
  via = path[..path.size - 1].map(earlier => Hop {
    name: visits[earlier].name,
    is_forward: visits[earlier].step is :forward(_),
  })

  back_on = if visits[at].step is :desk(day) { day } else { none }
  Route { via, end: visits[at].name, back_on }
}

fn find_desks(visits: [Visit]) -> List<Route> {
  claim if has_no_repeats(visits) { is_one_each(result) }
  claim every desk in result {
    any visit in visits { visit.step == :desk(desk.back_on) and desk.end == visit.name }
  }

  claim every desk in result { follows(visits, desk) }
  claim every visit in visits {
    if visit.step is :desk(_) {
      any desk in result { desk.end == visit.name }
    }
  }

  var desks = List<Route>()
  for at, visit in visits {
    invariant every desk in desks {
      any i in 0..at {
        visits[i].step == :desk(desk.back_on) and desk.end == visits[i].name
      }
    }

    if visit.step is :desk(_) { desks.push(route_to(visits, at)) }
  }

  desks
}

// Shows a route as in `sales > ann (away) > bob` or `hr > ann (back on 2027-01-18)`.
pub fn Route.describe(self) -> Text {
  var text = ""
  for hop in @via {
    text.add(if hop.is_forward { "{hop.name} (away) > " } else { "{hop.name} > " })
  }

  text + if @back_on is some(day) { "{@end} (back on {day})" } else { @end }
}

pub fn DeadEnd.describe(self) -> Text {
  why = match @reason {
    :unknown_name => "no such name"
    :empty_group => "has no members"
    :closed_loop(names) => "loop with no real recipient, among {names.join(", ")}"
    :away_for_good => "away with no last day"
  }

  "{@route.describe()}: {why}"
}
