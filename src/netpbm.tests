test "a plain file is written back raw, with the same samples" {
  expect encode(decode("P2 # a comment\n3 1\r\n255\n0 128\t255\n"))
    == concat(["P5\n3 1\n255\n", [0, 128, 255]])
  expect encode(decode("P3\n1 2\n256\n1 2 3\n256 0 255\n"))
    == concat(["P6\n1 2\n256\n", [0, 1, 0, 2, 0, 3, 1, 0, 0, 0, 0, 255]])
}

test "pixels are in rows, as red, green and blue" {
  pixels = decode("P6 2 2 255\nabcdefghijkl").pixels
  expect pixels.at(0, 1) == Pixel { red: 'g', green: 'h', blue: 'i' }
}

test "a raw sample may look like a blank or a comment" {
  expect decode("P5 3 1 255#comment\n\n# ").pixels.flat().map(pixel => pixel.red) == [10, 35, 32]
}

// Read from the line feed on, every sample would be one place late, and the last would be left
// over.
test "a raw file whose header ends in CR LF is refused, even if its last sample looks like a blank" {
  last: u8 = each('!', ' ', '\n', '#')
  expect decode(concat(["P6\r\n2 1\r\n255\r\n", [200, 100, 50, 200, 100, last]])) fails :extra_data
}

test "a raw file with a row too many is refused, even if that row looks like a comment" {
  expect decode("P5 3 1 255\nabc#ef") fails :extra_data
}

test "a raw file is written back byte for byte" (bytes: [u8; 36]) {
  (version, channels) = each((5, 1), (6, 3))
  (maximum, size) = each((255, 1), (65_535, 2))
  file = concat(["P{version}\n3 2\n{maximum}\n", bytes[..6 * channels * size]])
  expect encode(decode(file)) == file
}

type Extent = Int where 1 <= it <= 4

test "a plain file and a raw one are read alike, whatever their shape, depth and spacing" (
  width: Extent,
  height: Extent,
  maximum: MaxSample,
  values: [u16; 48],
) {
  (kind, plain_version, raw_version) = each((Kind.gray, 2, 5), (Kind.color, 3, 6))
  blank = each(" ", "\r\n\t", " # 1 2\n", "#\r")
  samples = values[..width * height * kind.samples_per_pixel].map(
    value => u16(Int(value) % (Int(maximum) + 1))
  )
  sizes = "{blank}{width}{blank}{height}{blank}{maximum}\n"
  var plain = "P{plain_version}{sizes}", raw = concat(["P{raw_version}{sizes}"])
  for sample in samples {
    plain.add("{sample}{blank}")
    if maximum > 255 { raw.push(u8(sample / 256)) }
    raw.push(u8(sample % 256))
  }

  for picture in [decode(plain), decode(raw)] {
    expect picture.format == Format { kind, max_sample: maximum }
    expect (picture.pixels.width, picture.pixels.height) == (width, height)
    expect picture.pixels.flat() == match kind {
      :gray => samples.map(sample => Pixel.gray(sample))
      :color => samples.chunks(3).map(rgb => Pixel { red: rgb[0], green: rgb[1], blue: rgb[2] })
    }
  }
}

// Samples that could pass for the text around them, and two that couldn't.
table Lookalike   | byte: u8 {
  tab             | '\t'
  line_feed       | '\n'
  form_feed       | 12
  carriage_return | '\r'
  space           | ' '
  hash            | '#'
  digit           | '7'
  zero            | 0
}

table HeaderPart  | text: Str {
  space           | " "
  carriage_return | "\r"
  line_feed       | "\n"
  comment         | "#\n"
}

// A raw file of one row, with a choice of kind and depth. Returns it up to its maximum, and its
// pixels.
fn raw_parts(width: Extent, samples: [Lookalike; 24]) -> (Text, List<u8>) {
  (version, channels) = each((5, 1), (6, 3))
  (maximum, size) = each((255, 1), (65_535, 2))
  (
    "P{version}\n{width} 1\n{maximum}",
    samples[..width * channels * size].map(sample => sample.byte),
  )
}

test "a raw file is read as it was written or not at all, whatever is around its pixels" (
  width: Extent,
  samples: [Lookalike; 24],
  header_end: List<HeaderPart>,
  after: List<Lookalike>,
) {
  (start, pixels) = raw_parts(width, samples)
  gap = header_end.first_items(each(0..=2)).map(part => part.text).join("")
  file = concat([start, gap, "\n", pixels, after.first_items(each(0..=2)).map(extra => extra.byte)])
  picture = decode(file) catch _ { return }
  expect encode(picture) == concat([start, "\n", pixels])
}

test "a raw file is accepted just if its pixels are followed by nothing, or harmless blanks" (
  width: Extent,
  samples: [Lookalike; 24],
  after: List<Lookalike>,
) {
  (start, pixels) = raw_parts(width, samples)
  extra = after.first_items(each(0..=2))
  file = concat([start, "\n", pixels, extra.map(one => one.byte)])

  // If the first byte could be more of the header, the blanks could be the last of the pixels.
  is_harmless = samples[0] is :digit | :zero and extra.all(one => one is not :hash | :digit | :zero)
  if extra.is_empty() or is_harmless {
    expect encode(decode(file)) == concat([start, "\n", pixels])
  } else {
    expect decode(file) fails :extra_data
  }
}

test "a file that's cut off anywhere is refused, unless it still has every pixel as it was" (
  width: Extent,
  values: [u16; 12],
) {
  (version, channels) = each((2, 1), (3, 3), (5, 1), (6, 3))
  maximum = each(9, 255, 65_535)
  line_end = each("\n", "\r\n", "\r", " ", "#7\n", "#7\r\n")
  samples = values[..width * channels].map(value => u16(Int(value) % (maximum + 1)))
  var file = concat(["P{version}{line_end}{width} 1{line_end}{maximum}{line_end}"])
  for sample in samples {
    if version <= 3 {
      file.extend("{sample}{line_end}")
    } else {
      file.extend(sample.be_bytes().last_items(if maximum > 255 { 2 } else { 1 }))
    }
  }

  for size in 0..file.size {
    picture = decode(file[..size]) catch _ { continue }
    expect samples == picture.pixels.flat()
      .flat_map(pixel => copy [pixel.red, pixel.green, pixel.blue][..channels])
  }
}

test "a damaged file is refused" {
  expect decode(each("", "P", "P1 1 1 0", "GIF89a")) fails :unknown_format
  expect decode(
    each("P5", "P2 0 1 9", "P2 1 -1 9 1", "P2 1 1 0 0", "P2 1 1 65536 0", "P5 1 1 255ab")
  ) fails :bad_header
}

test "a plain file's last sample needs something after it, even if that's just a comment" {
  expect decode(each("P2 1 1 99 7", "P2 1 1 9 70000", "P3 1 1 99 1 2 3")) fails :ends_in_digit
  expect decode("P2 1 1 99 7{each(" ", "\r", "#", " # 7")}").pixels.at(0, 0) == Pixel.gray(7)
}

test "a file with too few pixels is refused, however many it promises" {
  expect decode(
    each("P2 2 1 9 1", "P5 1 1 255", "P5 2 1 255\na", "P5 1 1 256\na", "P6 1 1 255\nab")
  ) fails :cut_short
  expect decode("P6 9000000000000000000 9000000000000000000 255\nabc") fails :cut_short
}

test "a sample that's out of range is refused, and so is a second picture" {
  expect decode(
    each("P2 1 1 9 10\n", "P2 1 1 9 x", "P2 1 1 65535 65536\n", "P5 1 1 9\na")
  ) fails :bad_sample
  expect decode("P2 1 1 9 1\nP2 1 1 9 1") fails :extra_data
}

test "a header is known just as it's written, with its kind and size" {
  expect has_encoded_header(each("P6\n5 3\n1\n", "P6\n5 3\n65535\n#"), :color, 5, 3)
  other = each("P5\n5 3\n9\n", "P3\n5 3\n9\n", "P6\n3 5\n9\n", "P6 5 3 9\n", "P6\n5 3\n9", "")
  expect not has_encoded_header(other, :color, 5, 3)
}

test "a header's maximum has to be one that's written" {
  expect not has_encoded_header("P5\n5 3\n{each("0", "09", "65536", "9 ", "9\r")}\n", :gray, 5, 3)
}

expect encode_header(
  Format { kind: :gray, max_sample: 65_535 },
  Int.max_value(),
  Int.max_value(),
).size == max_header_size
