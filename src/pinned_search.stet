// Finds a minimum cut in an overlap that has pins.
//
// A pinned feature can lie in the middle of the overlap, and the seam may have to ring it, so a
// route from top to bottom won't do. This finds a maximum flow instead, by the push-relabel method.
// The left's cells send out all that they can, and each free cell passes its excess downhill, to a
// neighbor that's fewer steps from the right's cells. In the end, no excess has a way through, and
// the cells that do have one are the right of the seam.
import ./certificate { distance }
import ./flow { Flow, Link, capacity }
import ./grid { Grid }
import ./overlap { Cell, Overlap, Seam, Side, fixed_side }

pub data Found { seam: Seam, flow: Flow }

// `steps` is at most the length of the shortest way to the right's cells, by links that have room.
// A cell's `pin` is set on the margins too.
type Node { cell: Cell, inflows: [Int; 4], excess: Int = 0, steps: u32 = cut_off }

const cut_off = u32.max_value()

// The nodes are row by row, so the first of two that are linked is the one that's flowed from.
type Network { width: Size, nodes: List<Node> }

// `distances` are from the search that took no notice of pins, and give a flow to start from.
pub fn search(overlap: Overlap, distances: Grid<Int>) -> Found {
  var network = Network.new(overlap, distances)
  loop {
    network.count_steps()
    if not network.drain() { break }
  }

  Found {
    seam: Grid.filled_by(overlap.width, overlap.height, (x, y) => {
      if network.nodes[y * overlap.width + x].steps == cut_off { Side.left } else { Side.right }
    }),
    flow: Grid.filled_by(overlap.width, overlap.height, (x, y) => {
      network.nodes[y * overlap.width + x].inflows
    }),
  }
}

fn Network.new(overlap: Overlap, distances: Grid<Int>) -> Network {
  var network = Network { width: overlap.width, nodes: [] }
  network.nodes.reserve(overlap.width * overlap.height)
  for y in 0..overlap.height {
    for x in 0..overlap.width {
      at = network.nodes.size
      cell = Cell { ..overlap.at(x, y), pin: fixed_side(overlap, x, y) }
      network.nodes.push(Node { cell, inflows: [0; 4] })
      for link in Link.all {
        if overlap.has(x + link.dx, y + link.dy) {
          amount = first_inflow(overlap, distances, x, y, link)
          network.send(at + network.offset(link), at, link, amount)
        }
      }
    }
  }

  network
}

// Every link that leads out of the left's cells starts full. The rest start with a maximum flow for
// the margins alone, which leaves only the difference that the pins make.
fn first_inflow(overlap: Overlap, distances: Grid<Int>, x: Int, y: Int, link: Link) -> Int {
  side = fixed_side(overlap, x, y)
  other_side = fixed_side(overlap, x + link.dx, y + link.dy)
  if side is not none and side == other_side { return 0 }
  if side != :left and other_side != :left {
    return unpinned_inflow(overlap, distances, x, y, link)
  }

  full = capacity(overlap.at(x, y), overlap.at(x + link.dx, y + link.dy), link)
    else panic("only part of a feature is pinned")
  if side == :left { -full } else { full }
}

// What crosses an edge is the change in distance along it, and what crosses a divided corner is the
// change between its halves. Round any cell, those changes add up to nothing.
fn unpinned_inflow(overlap: Overlap, distances: Grid<Int>, x: Int, y: Int, link: Link) -> Int {
  match link {
    :west =>
      distance(overlap, distances, x, y + 1, :north) - distance(overlap, distances, x, y, :south)
    :north =>
      distance(overlap, distances, x, y, :east) - distance(overlap, distances, x + 1, y, :west)
    :northwest =>
      distance(overlap, distances, x, y, :west) - distance(overlap, distances, x, y, :north)
    :northeast =>
      distance(overlap, distances, x + 1, y, :north) - distance(overlap, distances, x + 1, y, :east)
  }
}

fn Network.offset(self, link: Link) -> Int { link.dy * @width + link.dx }

// Calls `visit` for each neighbor that a node could trade with. From a margin, that takes in some
// cells of the other margin, which does no harm since neither is free.
fn each_neighbor(width: Size, size: Size, at: Int, is_marked: Bool, visit: fn(Int, Link)) {
  for link in Link.all {
    if not link.is_edge and not is_marked { return }
    offset = link.dy * width + link.dx
    if at + offset >= 0 { visit(at + offset, link) }
    if at - offset < size { visit(at - offset, link) }
  }
}

// How much more can go from one node to another.
fn Network.room(self, from: Int, to: Int, link: Link) -> Int {
  limit = capacity(@nodes[from].cell, @nodes[to].cell, link) else return Int.max_value()
  if from < to {
    limit - @nodes[to].inflows[Int(link)]
  } else {
    limit + @nodes[from].inflows[Int(link)]
  }
}

fn Network.send(edit self, from: Int, to: Int, link: Link, amount: Int) {
  @nodes[max(from, to)].inflows[Int(link)] += if from < to { amount } else { -amount }
  @nodes[from].excess -= amount
  @nodes[to].excess += amount
}

// A queue's nodes are scattered, so most of the time would go on waiting for memory.
fn Network.look_ahead(self, pending: Deque<Int>) {
  at = pending.get(8) else return
  for row in [at - @width, at, at + @width] { @nodes.prefetch(row) }
  @nodes.prefetch(at - 1)
  @nodes.prefetch(at + 1)
}

// Makes every node's `steps` exact, by spreading backward from the right's cells.
fn Network.count_steps(edit self) {
  var pending = Deque<Int>()
  for at, edit node in @nodes {
    node.steps = if node.cell.pin == :right { 0 } else { cut_off }
    if node.steps == 0 { pending.push_back(at) }
  }

  while pending.pop_front() is some(at) {
    @look_ahead(pending)
    each_neighbor(@width, @nodes.size, at, @nodes[at].cell.is_marked, (other, link) => {
      if @nodes[other].steps == cut_off
          and @nodes[other].cell.pin is none
          and @room(other, at, link) > 0 {
        @nodes[other].steps = @nodes[at].steps + 1
        pending.push_back(other)
      }
    })
  }
}

// Moves excess toward the right, until the steps are due to be counted again. Returns false if
// there was none that could move.
fn Network.drain(edit self) -> Bool {
  var pending = Deque<Int>()
  for at, node in @nodes {
    if node.excess > 0 and 0 < node.steps < cut_off { pending.push_back(at) }
  }

  if pending.is_empty() { return false }

  // On large overlaps, it was fastest to count again after about this many corrections.
  var corrections_left = @nodes.size.ceil_div(6)
  while corrections_left > 0 and pending.pop_front() is some(at) {
    @look_ahead(pending)
    while @nodes[at].excess > 0 and @nodes[at].steps != cut_off {
      if @pass_on(at, edit pending) { break }
      corrections_left -= 1
    }
  }

  true
}

// Sends a node's excess downhill, and returns true if that's the last of it. Otherwise the node is
// further from the right than it seemed, so this corrects its steps.
fn Network.pass_on(edit self, at: Int, edit pending: Deque<Int>) -> Bool {
  var nearest = cut_off
  each_neighbor(@width, @nodes.size, at, @nodes[at].cell.is_marked, (other, link) => {
    if @nodes[at].excess == 0 { return }
    amount = min(@nodes[at].excess, @room(at, other, link))
    if amount == 0 { return }
    steps = @nodes[other].steps
    if steps < @nodes[at].steps {
      if steps > 0 and @nodes[other].excess == 0 { pending.push_back(other) }
      @send(at, other, link, amount)
    } else {
      nearest = min(nearest, steps)
    }
  })

  if @nodes[at].excess == 0 { return true }
  @nodes[at].steps = if nearest == cut_off { cut_off } else { nearest + 1 }
  false
}
