expect find_stranger([]) is none
expect find_stranger(["costs.txt", "mosaic.pgm", "sources.pgm"]) is none
expect find_stranger(["costs.txt", "mosaic.ppm", "sources.pgm"]) is none
expect find_stranger(["costs.txt", "sources.pgm"]) is none

expect find_stranger(["costs.txt", "marks.pgm", "mosaic.pgm", "sources.pgm"]) == 1
expect find_stranger(["costs.txt", "mosaic.pgm", "mosaic.ppm", "sources.pgm"]) == 2
expect find_stranger(["costs.txt", "sources.ppm"]) == 1
expect find_stranger(["Mosaic.pgm", "costs.txt", "sources.pgm"]) == 0
expect find_stranger(["mosaic.ppm"]) == 0
expect find_stranger(["costs.txt"]) == 0
expect find_stranger(["mosaic.ppm", "sources.pgm"]) == 0
