// Finds a minimum cut between an overlap's margins.
//
// The cells form a planar graph with both margins on its outside. So a minimum cut is a cheapest
// route of corners from the top to the bottom, which may turn in any direction. Dijkstra's
// algorithm finds that in n log n steps, far sooner than a general maximum flow would on a
// photograph.
import ./corners { Direction, edge_cost, opposite, slot }
import ./grid { Grid }
import ./overlap { Overlap, Seam, Side }

// A route from the top that ends in the slot at (column, y).
type Route { cost: Int, length: Int, column: Int, y: Int }

// Of two routes that cost the same, the shorter goes first, so that seams don't wander.
fn comes_before(a: Route, b: Route) -> Bool {
  a.cost < b.cost or (a.cost == b.cost and a.length < b.length)
}

// `distances` has the cost of reaching each slot from the top, or the seam's own if that's less.
pub data Found { seam: Seam, distances: Grid<Int> }

// Returns none if features block every route.
pub fn search(overlap: Overlap) -> Found? {
  var distances = Grid.filled_by(2 * overlap.width, overlap.height + 1, (_, _) => Int.max_value())
  var last_steps = Grid.filled_by(distances.width, distances.height, (_, _) => Direction.south)
  var routes = Heap.of(List<Route>(), comes_before)
  for x in 1..overlap.width {
    distances.set(x, 0, 0)
    routes.push(Route { cost: 0, length: 0, column: x, y: 0 }, comes_before)
  }

  loop {
    route = try routes.pop(comes_before)
    if route.cost > distances.at(route.column, route.y) { continue }
    x = if route.column < overlap.width { route.column } else { route.column - overlap.width }
    if route.y == overlap.height {
      return Found {
        seam: seam_to(overlap, last_steps, x),
        distances: Grid.filled_by(distances.width, distances.height, (column, y) => {
          min(distances.at(column, y), route.cost)
        }),
      }
    }

    for direction in Direction.all {
      step_cost = edge_cost(overlap, x, route.y, direction) else continue
      if slot(overlap, x, route.y, direction) != route.column { continue }
      y = route.y + direction.dy
      column = slot(overlap, x + direction.dx, y, opposite(direction))
      cost = route.cost + step_cost
      if cost < distances.at(column, y) {
        distances.set(column, y, cost)
        last_steps.set(column, y, direction)
        routes.push(Route { cost, length: route.length + 1, column, y }, comes_before)
      }
    }
  }
}

// Follows a route back from the bottom. Each row changes sides wherever the route crosses it.
fn seam_to(overlap: Overlap, last_steps: Grid<Direction>, end_x: Int) -> Seam {
  var is_crossed = Grid.filled_by(overlap.width, overlap.height, (_, _) => false)
  var x = end_x, y = overlap.height, column = end_x
  while y > 0 {
    step = last_steps.at(column, y)
    if step.dy != 0 { is_crossed.set(x, min(y, y - step.dy), true) }
    x -= step.dx
    y -= step.dy
    column = slot(overlap, x, y, step)
  }

  var seam = Grid.filled_by(overlap.width, overlap.height, (_, _) => Side.left)
  for row in 0..seam.height {
    var is_right = false
    for at in 0..seam.width {
      if is_crossed.at(at, row) { is_right = not is_right }
      if is_right { seam.set(at, row, :right) }
    }
  }

  seam
}
