// Finds where a letter gets stuck, among the names that it has visited.
part of routing

// Finds the names that have no desk, and nobody to pass the letter on to.
fn find_stops(visits: [Visit]) -> List<DeadEnd> {
  var stops = List<DeadEnd>()
  for at, visit in visits {
    if visit.step is :desk or not visit.step.next().is_empty() { continue }
    reason: Reason = if visit.step is :unknown { :unknown_name } else { :empty_group }
    stops.push(DeadEnd { route: route_to(visits, at), reason })
  }

  stops
}

// Finds the loops from which no desk can be reached. A loop with a way out does no harm, as when
// someone forwards to their own department.
fn find_loops(visits: [Visit]) -> List<DeadEnd> {
  loops = reach.closed_loops(visits.map(visit => visit.step is :desk), edges_between(visits))
  loops.map(members => DeadEnd {
    route: route_to(visits, members[0]),
    reason: :closed_loop(members.map(at => visits[at].name)),
  })
}

// Joins each visit to those that it passes the letter on to, by their positions.
fn edges_between(visits: [Visit]) -> List<Edge> {
  var positions = Map<Name, Int>()
  for at, visit in visits { positions[visit.name] = at }

  var edges = List<Edge>()
  for at, visit in visits {
    for name in visit.step.next() { edges.push((at, positions[name])) }
  }

  edges
}
