// The crew's old C module, which is in legacy/. The glue in legacy.c answers this port.
// Grids cross as flat lists, row by row from the top.

// `splits` says how many pixels of each row come from the left picture.
pub data Trace { splits: List<Int>, cost: Int }

pub port Legacy {
  // Returns the mismatch between two aligned brightness grids at each pixel.
  score(left: [u16], right: [u16]) readonly -> List<u16>
    require left.size == right.size
    guarded claim result.size == left.size
    guarded claim every i in 0..left.size {
      result[i] == max(left[i], right[i]) - min(left[i], right[i])
    }

  // Returns the cheapest seam that runs downward, moving at most one column between rows.
  trace_seam(scores: [u16], width: Size, height: Size) readonly -> Trace
    require width > 0, height > 0, scores.size == width * height
    guarded claim result.splits.size == height
    guarded claim result.splits.all(split => 0 <= split <= width)
}
