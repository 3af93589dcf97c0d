expect find_flaw([]) is none
expect find_flaw(["costs.txt", "mosaic.pgm", "sources.pgm"]) is none
expect find_flaw(["costs.txt", "mosaic.ppm", "sources.pgm"]) is none
expect find_flaw(["costs.txt", "sources.pgm"]) is none

expect find_flaw(["costs.txt", "marks.pgm", "mosaic.pgm", "sources.pgm"]) == :stranger("marks.pgm")
expect find_flaw(["costs.txt", "mosaic.pgm", "mosaic.ppm", "sources.pgm"]) == :second_mosaic
expect find_flaw(["costs.txt", "sources.ppm"]) == :stranger("sources.ppm")
expect find_flaw(["Mosaic.pgm", "costs.txt", "sources.pgm"]) == :stranger("Mosaic.pgm")
expect find_flaw(["mosaic.ppm"]) == :no_costs("mosaic.ppm")
expect find_flaw(["costs.txt"]) == :no_picture
expect find_flaw(["mosaic.ppm", "sources.pgm"]) == :no_costs("mosaic.ppm")

expect Flaw.second_mosaic.blamed_file() == "mosaic.ppm"
expect Flaw.no_picture.blamed_file() == "costs.txt"
