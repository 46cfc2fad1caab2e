// Finds the cheapest tree of all, whatever memory it needs, by Chu, Liu and Edmonds's algorithm.
//
// Each band takes its cheapest parent. Where those choices make a cycle, its bands become one
// group, which takes the cheapest way in from outside, and so on until no cycle is left.
import ./costs { Cost, Costs }
import ./schedule { Parents }

// A way into a group. Its cost is what it adds to the choices that have been made inside the group.
data Edge { parent: Size?, band: Size, cost: Int }

type Group {
  // The cheapest way in from each band, and then by making one of its own bands the root.
  edges: List<Edge>,
  chosen: Edge? = none,
  // The group that this one became part of.
  outer: Size? = none,
}

pub fn cheapest_tree(costs: Costs) -> Parents {
  // A root costs more than any tree does, so that there's only one.
  root_penalty = costs.bands * (Int(Cost.max_value()) + 1)

  // The first groups are the bands themselves.
  var groups = List.filled_by(costs.bands, band => {
    var edges =
      List.filled_by(costs.bands, parent => Edge { parent, band, cost: costs.of(parent, band) })
    edges.push(Edge { parent: none, band, cost: root_penalty + costs.of(none, band) })
    Group { edges }
  })

  // For each band, the largest group that it's in.
  var outermost = List<Size>.filled_by(costs.bands, band => band), next: Size = 0
  while next < groups.size {
    groups[next].chosen = groups[next].edges
      .filter(edge => not (edge.parent is some(parent) and outermost[parent] == next))
      .min_by(edge => edge.cost)
    if cycle_through(next, groups, outermost) is some(cycle) {
      for edit group in outermost {
        if cycle.has(group) { group = groups.size }
      }

      merge(cycle, edit groups)
    }

    next += 1
  }

  unmerge(groups, costs.bands)
}

fn Group.choice(self) -> Edge { @chosen else panic("a group chooses before it's merged") }

// Only the latest choice can have closed a cycle, so any other path ends.
fn cycle_through(start: Size, groups: [Group], outermost: [Size]) -> List<Size>? {
  var path: List<Size> = [start], at = start
  for _ in 0..groups.size {
    edge = try groups[at].chosen
    at = outermost[try edge.parent]
    if at == start { return path }
    path.push(at)
  }

  panic("an earlier cycle wasn't merged")
}

fn merge(cycle: [Size], edit groups: List<Group>) {
  var edges = List<Edge>()
  for member in cycle {
    saved = groups[member].choice().cost
    for source, edge in replace(edit groups[member].edges, []) {
      instead = Edge { ..edge, cost: edge.cost - saved }
      if source == edges.size {
        edges.push(instead)
      } else if instead.cost < edges[source].cost {
        edges[source] = instead
      }
    }

    groups[member].outer = groups.size
  }

  groups.push(Group { edges })
}

// A group's choice overrides the choices of the smaller groups that it leads into.
fn unmerge(groups: [Group], bands: Size) -> Parents {
  var parents = Parents.filled(bands, none), is_settled = List.filled(groups.size, false)
  for number, group in reverse groups {
    if is_settled[number] { continue }
    edge = group.choice()
    parents[edge.band] = edge.parent

    var inner = edge.band
    while inner < number {
      is_settled[inner] = true
      inner = groups[inner].outer else panic("an edge leads into its own group")
    }
  }

  parents
}
