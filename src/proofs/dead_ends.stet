// Why the search for loops misses none. No step leads up a level, so a loop stays on one level, and
// a letter that's stuck goes down the levels until it stops or goes round on one.
part of routing

spec fn never_climbs(visits: [Visit], level: [Size]) -> Bool {
  level.size == visits.size and every from in 0..visits.size {
    every to in 0..visits.size {
      if passes(visits, from, to) { level[to] <= level[from] }
    }
  }
}

// Whether each stuck name is reported if it passes the letter on within its own level.
spec fn reports_level_steps(
  rules: Rules,
  terms: Terms,
  visits: [Visit],
  level: [Size],
  loops: [DeadEnd],
) -> Bool {
  level.size == visits.size and every from, visit in visits {
    every to in 0..visits.size {
      if passes(visits, from, to)
          and level[to] == level[from]
          and is_stuck(rules, terms, visit.name) {
        is_in_reported_loop(loops, visit.name)
      }
    }
  }
}

spec fn position_of(visits: [Visit], name: Name) -> Int {
  claim if has_visited(visits, name) { 0 <= result < visits.size and visits[result].name == name }

  visits.find_where(visit => visit.name == name) else 0
}

proof fn trap_is_stuck(rules: Rules, terms: Terms, trap: [Name]) {
  require trap.size <= 1 << 48
  claim if is_trap(rules, terms, trap) {
    every name in trap { is_stuck(rules, terms, name) }
  }
}

proof fn stuck_name_leads_to_dead_end(
  rules: Rules,
  terms: Terms,
  visits: [Visit],
  level: [Size],
  loops: [DeadEnd],
  at: Int,
) {
  require is_complete(rules, terms, visits), never_climbs(visits, level)
  require reports_level_steps(rules, terms, visits, level, loops)
  require 0 <= at < visits.size, is_stuck(rules, terms, visits[at].name)
  claim not loops.is_empty() or any visit in visits { is_stop(visit.step) }
  decreases level[at]

  if visits[at].step.next().first() is some(name) {
    next = position_of(visits, name)
    if level[next] < level[at] {
      stuck_name_leads_to_dead_end(rules, terms, visits, level, loops, next)
    }
  }
}

proof fn loop_is_reported(
  rules: Rules,
  terms: Terms,
  visits: [Visit],
  level: [Size],
  loops: [DeadEnd],
  circle: Route,
) {
  require is_complete(rules, terms, visits), never_climbs(visits, level)
  require reports_level_steps(rules, terms, visits, level, loops)
  require has_visited(visits, circle.end),
    is_stuck(rules, terms, circle.end),
    is_loop(rules, terms, circle)
  claim is_in_reported_loop(loops, circle.end)

  route_descends(rules, terms, visits, level, circle, circle.via.size)

  // The loop's first step can't go down, since the rest of it could never climb back.
  prove level[position_of(visits, name_at(circle, 1))] == level[position_of(visits, circle.end)]
}

// From its second name on, a route never climbs.
proof fn route_descends(
  rules: Rules,
  terms: Terms,
  visits: [Visit],
  level: [Size],
  circle: Route,
  at: Int,
) {
  require is_complete(rules, terms, visits), never_climbs(visits, level)
  require has_visited(visits, circle.end), is_loop(rules, terms, circle), 1 <= at <= circle.via.size
  claim has_visited(visits, name_at(circle, 1)) and has_visited(visits, name_at(circle, at))
  claim level[position_of(visits, name_at(circle, at))]
    <= level[position_of(visits, name_at(circle, 1))]

  if at > 1 { route_descends(rules, terms, visits, level, circle, at - 1) }

  // The earlier steps never climb, and nor does this last one, since mail passes along it.
  prove passes(
    visits,
    position_of(visits, name_at(circle, at - 1)),
    position_of(visits, name_at(circle, at)),
  )
}

// A check on the definition of `is_stuck`: no route from such a name ends at a desk.
pub proof fn stuck_name_reaches_no_desk(rules: Rules, terms: Terms, name: Name, way: Route) {
  require is_stuck(rules, terms, name), is_true_route(rules, [name], terms, way)
  claim rules.step(way.end, terms) is not :desk(_)

  route_stays_stuck(rules, terms, name, way, way.via.size)
}

proof fn route_stays_stuck(rules: Rules, terms: Terms, name: Name, way: Route, at: Int) {
  require is_stuck(rules, terms, name),
    is_true_route(rules, [name], terms, way),
    0 <= at <= way.via.size
  claim is_stuck(rules, terms, name_at(way, at))

  if at > 0 { route_stays_stuck(rules, terms, name, way, at - 1) }
}
