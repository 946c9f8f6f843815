// Finds where a letter gets stuck, among the names that it has visited.
part of routing

// Whether each visit has its name's step, and each name that they lead to has just one visit.
spec fn is_complete(rules: Rules, terms: Terms, visits: [Visit]) -> Bool {
  has_no_repeats(visits) and every visit in visits {
    visit.step == rules.step(visit.name, terms)
      and every name in visit.step.next() { has_visited(visits, name) }
  }
}

fn find_dead_ends(
  visits: [Visit],
  rules: ProofOnly<Rules>,
  terms: ProofOnly<Terms>,
) -> List<DeadEnd> {
  proved require is_complete(rules, terms, visits)

  claim every visit in visits {
    if is_stuck(rules, terms, visit.name) { not result.is_empty() }
  }

  claim every circle: Route {
    if has_visited(visits, circle.end)
        and is_stuck(rules, terms, circle.end)
        and is_loop(rules, terms, circle) {
      is_in_reported_loop(result, circle.end)
    }
  }

  claim every visit in visits {
    if is_stop(visit.step) { is_reported_stop(result, visit.name, visit.step) }
  }

  claim every dead_end in result {
    follows(visits, dead_end.route) and is_stuck(rules, terms, dead_end.route.end)
  }

  stops = find_stops(visits)
  prove every visit in visits {
    if is_stop(visit.step) { is_stuck(rules, terms, visit.name) }
  } by {
    trap_is_stuck(rules, terms, [visit.name])
  }

  stops + find_loops(visits, rules, terms)
}

// Finds the names that have no desk, and nobody to pass the letter on to.
fn find_stops(visits: [Visit]) -> List<DeadEnd> {
  claim every visit in visits {
    if is_stop(visit.step) { is_reported_stop(result, visit.name, visit.step) }
  }

  claim every stop in result {
    follows(visits, stop.route)
      and any visit in visits { is_stop(visit.step) and visit.name == stop.route.end }
  }

  var stops = List<DeadEnd>()
  for at, visit in visits {
    if visit.step is :desk(_) or not visit.step.next().is_empty() { continue }
    reason: Reason = match visit.step {
      :unknown => :unknown_name
      :away_for_good => :away_for_good
      else => :empty_group
    }

    stops.push(DeadEnd { route: route_to(visits, at), reason })
  }

  stops
}

// Finds the loops from which no desk can be reached. A loop with a way out does no harm, as when
// someone forwards to their own department.
fn find_loops(visits: [Visit], rules: ProofOnly<Rules>, terms: ProofOnly<Terms>) -> List<DeadEnd> {
  proved require is_complete(rules, terms, visits)

  claim every visit in visits {
    if is_stuck(rules, terms, visit.name) {
      not result.is_empty() or any other in visits { is_stop(other.step) }
    }
  }

  claim every circle: Route {
    if has_visited(visits, circle.end)
        and is_stuck(rules, terms, circle.end)
        and is_loop(rules, terms, circle) {
      is_in_reported_loop(result, circle.end)
    }
  }

  claim every dead_end in result {
    follows(visits, dead_end.route) and is_stuck(rules, terms, dead_end.route.end)
  }

  edges = edges_between(visits)
  is_cut_off = find_stuck(visits, edges, rules, terms)
  level = reach.levels(visits.size, edges)
  loops = describe_loops(visits, reach.loops_among(is_cut_off, level, edges))

  prove reports_level_steps(rules, terms, visits, level, loops)
  prove every at, visit in visits {
    if is_stuck(rules, terms, visit.name) {
      not loops.is_empty() or any other in visits { is_stop(other.step) }
    }
  } by {
    stuck_name_leads_to_dead_end(rules, terms, visits, level, loops, at)
  }

  prove every circle: Route {
    if has_visited(visits, circle.end)
        and is_stuck(rules, terms, circle.end)
        and is_loop(rules, terms, circle) {
      is_in_reported_loop(loops, circle.end)
    }
  } by {
    loop_is_reported(rules, terms, visits, level, loops, circle)
  }

  loops
}

spec fn passes(visits: [Visit], from: Int, to: Int) -> Bool {
  0 <= from < visits.size
    and 0 <= to < visits.size
    and visits[from].step.next().has(visits[to].name)
}

spec fn are_edges_of(visits: [Visit], edges: [Edge]) -> Bool {
  (every edge in edges { passes(visits, edge.0, edge.1) }) and every from in 0..visits.size {
    every to in 0..visits.size {
      if passes(visits, from, to) { edges.has((from, to)) }
    }
  }
}

// Joins each visit to those that it passes the letter on to, by their positions.
fn edges_between(visits: [Visit]) -> List<Edge> {
  proved require has_no_repeats(visits)
  claim are_edges_of(visits, result)

  var positions = Map<Name, Int>()
  for at, visit in visits {
    invariant every name, position in positions {
      0 <= position < at and visits[position].name == name
    }

    positions[visit.name] = at
  }

  var edges = List<Edge>()
  for at, visit in visits {
    invariant every edge in edges { passes(visits, edge.0, edge.1) }

    edges.append(visit.step.next().map(name => (at, positions[name])))
  }

  edges
}

// Flags the visits from which no desk can be reached.
fn find_stuck(
  visits: [Visit],
  edges: [Edge],
  rules: ProofOnly<Rules>,
  terms: ProofOnly<Terms>,
) -> List<Bool> {
  proved require is_complete(rules, terms, visits) and are_edges_of(visits, edges)
  claim result.size == visits.size
    and every at, visit in visits { result[at] == is_stuck(rules, terms, visit.name) }

  has_desk = visits.map(visit => visit.step is :desk(_))
  is_cut_off = reach.cut_off_from(has_desk, edges)

  spec trap = range_list(0, visits.size).filter(at => is_cut_off[at]).map(at => visits[at].name)
  prove every at, visit in visits { trap.has(visit.name) == is_cut_off[at] }
  prove is_trap(rules, terms, trap)
  proof trap_is_stuck(rules, terms, trap)

  spec stuck = visits.map(visit => is_stuck(rules, terms, visit.name))
  prove reach.avoids(has_desk, edges, stuck)
  is_cut_off
}

fn describe_loops(visits: [Visit], loops: [List<Int>]) -> List<DeadEnd> {
  proved require every members in loops {
    members.size > 0 and every at in members { 0 <= at < visits.size }
  }

  claim every members in loops {
    every at in members { is_in_reported_loop(result, visits[at].name) }
  }

  claim every dead_end in result {
    follows(visits, dead_end.route)
      and any members in loops { dead_end.route.end == visits[members[0]].name }
  }

  loops.map(members => DeadEnd {
    route: route_to(visits, members[0]),
    reason: :closed_loop(members.map(at => visits[at].name)),
  })
}
