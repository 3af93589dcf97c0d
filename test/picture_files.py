"""Writes pictures for the scripts here, and reads and checks what the built program saves."""
import re


def save(name, header, samples):
    with open(name, "wb") as file:
        file.write(header.encode())
        file.write(samples)


def load(name, header):
    with open(name, "rb") as file:
        assert file.read(len(header)) == header.encode(), name
        return file.read()


def check_every_pixel(pictures, picture_size, places, mosaic_size):
    """Checks that out/ uses every picture, and copies each pixel from the one that its map names.

    The pictures have 8-bit color. `places` has their top left pixels, counted from the mosaic's.
    Returns the map's samples.
    """
    (width, height), (mosaic_width, mosaic_height) = picture_size, mosaic_size
    numbers = range(1, len(pictures) + 1)
    mosaic = load("out/mosaic.ppm", f"P6\n{mosaic_width} {mosaic_height}\n255\n")
    sources = load("out/sources.pgm", f"P5\n{mosaic_width} {mosaic_height}\n{len(pictures)}\n")
    assert len(sources) == mosaic_width * mosaic_height and len(mosaic) == 3 * len(sources)
    assert set(sources) == set(numbers)
    runs = re.compile(b"|".join(re.escape(bytes([number])) + b"+" for number in numbers))
    for y in range(mosaic_height):
        row = sources[y * mosaic_width:(y + 1) * mosaic_width]
        expected = b""
        for run in runs.finditer(row):
            index = row[run.start()] - 1
            left, top = places[index]
            start, end = run.start() - left, run.end() - left
            assert 0 <= start and end <= width and 0 <= y - top < height, y
            origin = (y - top) * width
            expected += pictures[index][3 * (origin + start):3 * (origin + end)]
        assert mosaic[3 * y * mosaic_width:3 * (y + 1) * mosaic_width] == expected, y
    return sources
