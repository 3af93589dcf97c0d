// The names of a result's files, and which files may be lost when a new result takes their place.
import ./picture { Kind }

pub const map_name = "sources.pgm"
pub const costs_name = "costs.txt"

pub fn mosaic_name(kind: Kind) -> Text { "mosaic.{kind.extension}" }

// Every name that a result's file can have, with the costs first.
pub const result_names: List<Text> = [costs_name, mosaic_name(:gray), mosaic_name(:color), map_name]

// Given the names in a folder, finds one that may be the user's own, and not an earlier result's.
pub fn find_stranger(names: [Text]) -> Size? {
  claim if result is some(index) { index < names.size }
  claim if result is none {
    every name in names {
      name is "mosaic.pgm" | "mosaic.ppm" | "sources.pgm" | "costs.txt"
    }
  }

  claim if result is none and names.size > 0 { names.has("costs.txt") }

  if names.find_where(name => not result_names.has(name)) is some(index) { return index }

  // A photograph could have such a name too. But a result has its costs, at least one picture, and
  // no second mosaic.
  if names.size == 1 or (names.size > 1 and not names.has(Text(costs_name))) { return 0 }
  if names.has(mosaic_name(:gray)) { names.find(mosaic_name(:color)) } else { none }
}
