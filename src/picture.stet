// A picture in memory, with its samples just as its file had them.
import ./grid { Grid }

// A gray pixel has the same value in all three.
pub data Pixel { red: u16, green: u16, blue: u16 }

pub table Kind | samples_per_pixel: Int | extension: Str {
  gray         | 1                      | "pgm"
  color        | 3                      | "ppm"
}

pub type MaxSample = u16 where it > 0

// Pixels can only be copied unchanged between pictures of one format.
pub data Format { kind: Kind, max_sample: MaxSample }

pub data Picture { format: Format, pixels: Grid<Pixel> }

pub fn Pixel.gray(value: u16) -> Pixel { Pixel { red: value, green: value, blue: value } }

// Weighs the colors as ITU-R BT.601 does, and rounds to the nearest.
pub fn Pixel.brightness(self) -> u16 {
  claim if @red == @green == @blue { result == @red }
  claim -500 < 1000 * result - (299 * @red + 587 * @green + 114 * @blue) <= 500

  u16((299 * Int(@red) + 587 * Int(@green) + 114 * Int(@blue) + 500) / 1000)
}

expect Pixel { red: 255, green: 0, blue: 0 }.brightness() == 76
expect Pixel { red: 0, green: 255, blue: 0 }.brightness() == 150
expect Pixel { red: 0, green: 0, blue: 255 }.brightness() == 29
