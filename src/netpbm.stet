// Reads and writes PGM and PPM files, which store every pixel exactly.
import ./grid { Grid }
import ./picture { Format, Kind, MaxSample, Picture, Pixel }

pub table Problem | message: LogLine {
  unknown_format  | "it isn't a PGM or PPM picture"
  bad_header      | "its header needs a width and a height above 0, and a maximum from 1 to 65535"
  cut_short       | "it ends before its last pixel"
  ends_in_digit   | "it ends in a digit, so it may be cut short, or needs a line end"
  bad_sample      | "it has a sample that isn't a number from 0 to its maximum"
  extra_data      | "it has more data after its last pixel"
}

const digits = ascii_set("0123456789")
const line_ends = ascii_set("\r\n")

// The part of a file that hasn't been read yet.
type Reader { rest: [u8] }

spec fn is_tail(tail: [u8], whole: [u8]) -> Bool {
  tail.size <= whole.size and tail == whole[whole.size - tail.size..]
}

fn Reader.skip_comment(edit self) {
  claim is_tail(@rest, old @rest)

  if @rest.starts_with("#") { @rest = @rest[(@rest.find_in(line_ends) else @rest.size)..] }
}

fn Reader.skip_blanks(edit self) {
  claim is_tail(@rest, old @rest)

  loop {
    @rest = @rest.trim_start()
    if not @rest.starts_with("#") { return }
    @skip_comment()
  }
}

fn Reader.number(edit self) -> Int? {
  claim is_tail(@rest, old @rest)

  @skip_blanks()
  end = @rest.skip(0, digits)
  number = try @rest[..end].parse_digits(10)
  @rest = @rest[end..]
  number
}

// Reads the rest of the file as samples that are written in decimal, as in the formats P2 and P3.
fn Reader.plain_samples(edit self, count: Int) -> List<u16> {
  var samples = List<u16>()
  for _ in 0..count {
    number = @number()
      else fail if @rest.is_empty() { Problem.cut_short } else { Problem.bad_sample }
    if @rest.is_empty() and samples.size + 1 == count { fail Problem.ends_in_digit }
    samples.push(u16.of(number) else fail Problem.bad_sample)
  }

  @skip_blanks()
  if not @rest.is_empty() { fail Problem.extra_data }
  samples
}

// Reads the rest of the file as samples that are written as bytes, as in the formats P5 and P6.
fn Reader.raw_samples(edit self, count: Int, format: Format) -> List<u16> {
  require count > 0
  claim if succeeds { result.size == count and is_tail(@rest, old @rest) }
  claim if succeeds {
    start = (old @rest).size - @rest.size - count * sample_size(format)
    every i in 0..count { raw_sample(old @rest, start, format, i) == result[i] }
  }

  // Just one blank ends the header, since the first sample may look like another.
  @skip_comment()
  if @rest.first() is some(byte) and not byte.is_space() { fail Problem.bad_header }
  end = 1 + if is_wide(format) { 2 * count } else { count }
  bytes = @rest.slice(1, end) else fail Problem.cut_short
  check_header_end(blank: @rest[0], first_byte: bytes[0], after_samples: @rest[end..])
  @rest = @rest[end..]

  if not is_wide(format) { return bytes.map(byte => u16(byte)) }
  List.filled_by(count, i => u16(bytes[2 * i]) * 256 + bytes[2 * i + 1])
}

// Fails unless it's clear that a raw file's header ended with `blank`. Some programs write more
// there, as by ending it with CR LF, and then every sample would be read from the wrong place.
fn check_header_end(blank: u8, first_byte: u8, after_samples: [u8]) {
  could_be_header = first_byte.is_space() or first_byte == '#'
  if not could_be_header {
    // The samples start here, so a line end that a program added to the file does no harm.
    if not after_samples.trim_start().is_empty() { fail Problem.extra_data }
    return
  }

  // If the header does go on, then even blanks at the end are the last of the samples.
  if not after_samples.is_empty() { fail Problem.extra_data }

  // A longer header also leaves nothing over if the file has lost its end. Only CR LF is usual
  // enough to be refused for that, since real photographs can start with any byte.
  if blank == '\r' and first_byte == '\n' { fail Problem.cut_short }
}

// Whether each sample takes two bytes.
fn is_wide(format: Format) -> Bool { format.max_sample > 255 }

// How many bytes a sample takes in a raw file.
pub spec fn sample_size(format: Format) -> Int {
  if format.max_sample < 256 { 1 } else { 2 }
}

// The sample at an index, of those that begin at `start` in a raw file.
pub spec fn raw_sample(file: [u8], start: Int, format: Format, index: Int) -> Int? {
  if sample_size(format) == 1 { return Int(try file.get(start + index)) }
  256 * Int(try file.get(start + 2 * index)) + Int(try file.get(start + 2 * index + 1))
}

// Whether a picture's pixels are the samples that begin at `start` in a raw file, row by row.
pub spec fn is_stored_at(file: [u8], start: Int, picture: Picture) -> Bool {
  Picture { format, pixels } = picture
  every y in 0..pixels.height {
    every x in 0..pixels.width {
      Pixel { red, green, blue } = pixels.at(x, y)
      at = y * pixels.width + x
      match format.kind {
        :gray => raw_sample(file, start, format, at) == red and green == red and blue == red
        :color => raw_sample(file, start, format, 3 * at) == red
          and raw_sample(file, start, format, 3 * at + 1) == green
          and raw_sample(file, start, format, 3 * at + 2) == blue
      }
    }
  }
}

pub fn decode(file: [u8]) -> Picture {
  // A raw file's pixels are a run of its bytes. Where that run starts is only tested.
  claim if succeeds and file.get(1) is some('5' | '6') {
    any start: Int { is_stored_at(file, start, result) }
  }

  ['P', version, ..] = file else fail Problem.unknown_format
  kind: Kind = match version {
    '2' | '5' => :gray
    '3' | '6' => :color
    else => fail Problem.unknown_format
  }

  var reader = Reader { rest: file[2..] }
  width = reader.number() else fail Problem.bad_header
  height = reader.number() else fail Problem.bad_header
  maximum = reader.number() else fail Problem.bad_header
  if width < 1 or height < 1 or not 1 <= maximum <= 65_535 { fail Problem.bad_header }
  format = Format { kind, max_sample: u16(maximum) }

  // Each pixel takes at least a byte. So a false header can't overflow the count or use up memory.
  if width > file.size / height { fail Problem.cut_short }
  count = width * height * kind.samples_per_pixel
  samples = if version is '2' | '3' {
    reader.plain_samples(count)
  } else {
    reader.raw_samples(count, format)
  }

  spec start = file.size - reader.rest.size - count * sample_size(format)
  prove if version is '5' | '6' {
    every i in 0..count { raw_sample(file, start, format, i) == samples[i] }
  }

  if samples.any(sample => sample > maximum) { fail Problem.bad_sample }

  pixels = Grid.filled_by(width, height, (x, y) => {
    at = (y * width + x) * kind.samples_per_pixel
    match kind {
      :gray => Pixel.gray(samples[at])
      :color => Pixel { red: samples[at], green: samples[at + 1], blue: samples[at + 2] }
    }
  })

  prove if version is '5' | '6' { is_stored_at(file, start, Picture { format, pixels }) }
  Picture { format, pixels }
}

// A pixel's bytes in a raw file: its gray, or its red, green and blue, with any high byte first.
pub spec fn pixel_bytes(format: Format, pixel: Pixel) -> [u8] {
  size = sample_size(format)
  match format.kind {
    :gray => big_endian_bytes(pixel.red, size)
    :color => big_endian_bytes(pixel.red, size)
      + big_endian_bytes(pixel.green, size)
      + big_endian_bytes(pixel.blue, size)
  }
}

// The bytes of a row's pixels, in the columns before `end`.
pub spec fn row_bytes(picture: Picture, y: Int, end: Int) -> [u8] {
  require 0 <= y < picture.pixels.height, 0 <= end <= picture.pixels.width
  decreases end

  if end == 0 { return [] }
  row_bytes(picture, y, end - 1) + pixel_bytes(picture.format, picture.pixels.at(end - 1, y))
}

// The bytes of the rows above `end`, from the top.
pub spec fn raster(picture: Picture, end: Int) -> [u8] {
  require 0 <= end <= picture.pixels.height
  decreases end

  if end == 0 { return [] }
  raster(picture, end - 1) + row_bytes(picture, end - 1, picture.pixels.width)
}

// The header that's written, which has no comments.
pub spec fn header(picture: Picture) -> [u8] {
  Picture { format, pixels } = picture
  (if format.kind == :gray { "P5\n" } else { "P6\n" })
    + signed_decimal(pixels.width)
    + " "
    + signed_decimal(pixels.height)
    + "\n"
    + signed_decimal(format.max_sample)
    + "\n"
}

fn encode_header(format: Format, width: Int, height: Int) -> Text {
  version = match format.kind {
    :gray => "P5"
    :color => "P6"
  }

  "{version}\n{width} {height}\n{format.max_sample}\n"
}

// No header that `encode` writes is longer, since an Int has at most 19 digits.
pub const max_header_size = 49

// Whether a file begins just as `encode` begins a picture of this kind and size, at some depth.
pub fn has_encoded_header(file: [u8], kind: Kind, width: Int, height: Int) -> Bool {
  maximum = file.split('\n').get(2)?.parse_digits(10) else return false
  1 <= maximum <= 65_535
    and file.starts_with(encode_header(Format { kind, max_sample: u16(maximum) }, width, height))
}

// Writes the format P5 or P6.
pub fn encode(picture: Picture) -> List<u8> {
  claim result == header(picture) + raster(picture, picture.pixels.height)

  Picture { format, pixels } = picture
  var file = concat([encode_header(format, pixels.width, pixels.height)])
  for y in 0..pixels.height {
    invariant file == header(picture) + raster(picture, y)

    for x in 0..pixels.width {
      invariant file == header(picture) + raster(picture, y) + row_bytes(picture, y, x)

      pixel = pixels.at(x, y)
      samples = [pixel.red, pixel.green, pixel.blue]
      for sample in samples[..format.kind.samples_per_pixel] {
        if is_wide(format) { file.put_be16(sample) } else { file.push(u8(sample)) }
      }
    }
  }

  file
}
