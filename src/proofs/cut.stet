// How the spread from the left margin builds a chain to each cell that it reaches.
part of cut

proof fn chain_starts(overlap: Overlap, cell: Point) {
  require cell.x == 0, overlap.has(cell.x, cell.y), overlap.at(cell.x, cell.y).is_marked
  claim is_linked_left(overlap, cell)

  chain_links(overlap, Chain { points: [cell] }, cell)
}

proof fn chain_grows(overlap: Overlap, cell: Point, next: Point) {
  require is_linked_left(overlap, cell), touch(cell.x, cell.y, next.x, next.y)
  require overlap.has(next.x, next.y), overlap.at(next.x, next.y).is_marked
  claim is_linked_left(overlap, next)

  prove every chain: Chain {
    if leads_from_left(overlap, chain.points, cell) { is_linked_left(overlap, next) }
  } by {
    chain_links(overlap, Chain { points: chain.points + [next] }, next)
  }
}

proof fn chain_links(overlap: Overlap, chain: Chain, cell: Point) {
  require leads_from_left(overlap, chain.points, cell)
  claim is_linked_left(overlap, cell)
}
