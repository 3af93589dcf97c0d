// The names of a result's files.
import ./picture { Kind }

pub const map_name = "sources.pgm"
pub const costs_name = "costs.txt"

pub fn mosaic_name(kind: Kind) -> Text { "mosaic.{kind.extension}" }

// Every name that a result's file can have, with the costs first.
pub const result_names: List<Text> = [costs_name, mosaic_name(:gray), mosaic_name(:color), map_name]
