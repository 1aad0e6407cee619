import ./chance { Fraction }
import ./crop { Crop }

// Lists a plant's gametes, with its versions as digits.
fn gametes_of(links: Str, plant: Str) -> Text {
  crop = Crop.compile("gene A 0 1\ngene B 0 1\ngene C 0 1\n{links}")
  denominator = gamete_denominator(crop.genes)
  lines = gametes(crop.genes, crop.read_plant(plant)).map((gamete, numerator) => {
    "{gamete.versions.map(version => "{version}").join("")} {Fraction { numerator, denominator }.text()}"
  })

  lines.sorted().join(", ")
}

expect gametes_of("", "A=0/0 B=1/1 C=0/0") == "010 1/1"
expect gametes_of("", "A=0/1 B=0/1 C=0/0") == "000 1/4, 010 1/4, 100 1/4, 110 1/4"
expect gametes_of("link A B 10%", "A=0/1 B=0/1 C=0/0") == "000 9/20, 010 1/20, 100 1/20, 110 9/20"
expect gametes_of("link A B 10%", "A=0/1 B=1/0 C=0/0") == "000 1/20, 010 9/20, 100 9/20, 110 1/20"
expect gametes_of("link A B 0", "A=0/1 B=0/1 C=0/0") == "000 1/2, 110 1/2"

// A and C part if just one gap has a crossover, which is 0.1 * 0.8 + 0.9 * 0.2 = 26% of the time.
expect gametes_of("link A B 10%\nlink B C 20%", "A=0/1 B=0/0 C=0/1")
  == "000 37/100, 001 13/100, 100 13/100, 101 37/100"
