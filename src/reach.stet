// What leads where in a graph whose nodes are numbered from 0. The graph library's own `ancestors`
// and `cycles` claim nothing of their answers, so these are built on its proved search.
import graph { Graph }

// An edge leads from its first node to its second.
pub type Edge = (Int, Int)

pub spec fn is_graph(size: Int, edges: [Edge]) -> Bool {
  every edge in edges { 0 <= edge.0 < size and 0 <= edge.1 < size }
}

// Whether no edge leads from a node that's flagged to one that isn't.
pub spec fn is_closed(edges: [Edge], flags: [Bool]) -> Bool {
  is_graph(flags.size, edges) and every edge in edges {
    if flags[edge.0] { flags[edge.1] }
  }
}

type Searcher { graph: Graph, edges: ProofOnly<List<Edge>> }
  claim is_graph(@graph.node_count, @edges)
  claim @graph.has_edges_among(@edges)
  claim every edge in @edges { @graph.has_edge(edge.0, u32.wrap(edge.1)) }

fn Searcher.new(size: Size, edges: [Edge]) -> Searcher {
  claim result.graph.node_count == size and result.edges == edges

  graph = Graph.from_edges(size, edges) else panic("the edges join nodes, and are under 2^30")
  Searcher { graph, edges: proof_only(edges) }
}

// Marks `starts` and all that they lead to, without going through a node that's marked already.
// Returns the nodes that it marked.
fn Searcher.mark(self, edit marks: [Bool], starts: [Int]) -> List<Int> {
  claim marks.size == old marks.size and marks.size == @graph.node_count
  claim every at in result { 0 <= at < marks.size and not (old marks)[at] }
  claim every at, mark in marks { mark == ((old marks)[at] or result.has(at)) }
  claim every at in starts { 0 <= at < marks.size and marks[at] }
  claim every edge in @edges {
    if result.has(edge.0) { marks[edge.1] }
  }

  claim every i, at in result {
    starts.has(at) or any j in 0..i { @edges.has((result[j], at)) }
  }

  // allow(slow-guard): it looks at each start once, as the search does
  @graph.mark_reached(edit marks, starts, (_, _) => true).map(at => Int(at))
}

// Flags each node from which no goal can be reached.
pub fn cut_off_from(is_goal: [Bool], edges: [Edge]) -> List<Bool> {
  // The flagged nodes have no goal among them, and no way out.
  claim avoids(is_goal, edges, result)

  // Any other such set of nodes is a part of them.
  claim every flags: List<Bool> {
    if avoids(is_goal, edges, flags) {
      every at, flag in flags {
        if flag { result[at] }
      }
    }
  }

  backward = Searcher.new(is_goal.size, edges.map(edge => (edge.1, edge.0)))
  goals = nodes(is_goal.size).filter(at => is_goal[at])
  var reaches_goal = List.filled(is_goal.size, false)
  found = backward.mark(edit reaches_goal, goals)
  prove every flags: List<Bool> {
    if avoids(is_goal, edges, flags) {
      every i in 0..found.size { not flags[found[i]] }
    }
  }

  reaches_goal.map(reaches => not reaches)
}

pub spec fn avoids(is_goal: [Bool], edges: [Edge], flags: [Bool]) -> Bool {
  flags.size == is_goal.size
    and is_closed(edges, flags)
    and every at, flag in flags { not (flag and is_goal[at]) }
}

fn nodes(size: Size) -> List<Int> { List.filled_by(size, at => at) }

// Gives each node a level, which it shares with the nodes that it can both reach and be reached
// from. This is Kosaraju's algorithm.
pub fn levels(size: Size, edges: [Edge]) -> List<Size> {
  // No edge leads up, so all the nodes of a loop are on one level.
  claim result.size == size and is_graph(size, edges)
  claim every edge in edges { result[edge.1] <= result[edge.0] }

  forward = Searcher.new(size, edges)
  var levels = List.filled(size, Size(0)), has_level = List.filled(size, false)

  // That holds for any order. This one keeps separate loops on separate levels.
  all = nodes(size)

  // allow(slow-guard): it looks at each node once, as the search does
  finished = forward.graph.reversed().postorder(all)
  order = finished.reversed()
  prove every at in 0..size { all[at] == at and finished.has(u32(all[at])) }
  prove every at in 0..size { order.has(u32(at)) }
  for level, start in order {
    invariant levels.size == size and has_level.size == size
    invariant every at in 0..size { levels[at] <= level }
    invariant every i in 0..level { has_level[Int(order[i])] }
    invariant every edge in edges {
      if has_level[edge.0] { has_level[edge.1] and levels[edge.1] <= levels[edge.0] }
    }

    for at in forward.mark(edit has_level, [Int(start)]) { levels[at] = level }
  }

  prove every at in 0..size { order.has(u32(at)) and has_level[at] }
  levels
}

// Returns the flagged nodes that are on a loop, with a list for each level.
pub fn loops_among(flags: [Bool], level: [Size], edges: [Edge]) -> List<List<Int>> {
  proved require level.size == flags.size and is_graph(flags.size, edges)

  claim every members in result {
    members.size > 0 and every at in members { 0 <= at < flags.size and flags[at] }
  }

  claim every edge in edges {
    if flags[edge.0] and level[edge.0] == level[edge.1] {
      any members in result { members.has(edge.0) }
    }
  }

  var is_on_loop = List.filled(flags.size, false)
  for done, (from, to) in edges {
    invariant every edge in edges[..done] {
      if level[edge.0] == level[edge.1] { is_on_loop[edge.0] }
    }

    if level[from] == level[to] { is_on_loop[from] = true }
  }

  looping = nodes(flags.size).filter(at => is_on_loop[at] and flags[at])
  loops = looping.group_by(at => level[at]).values()
  prove every at in looping {
    any members in loops { members.has(at) }
  }

  prove every at in 0..flags.size {
    if is_on_loop[at] and flags[at] { nodes(flags.size)[at] == at and looping.has(at) }
  }

  loops
}
