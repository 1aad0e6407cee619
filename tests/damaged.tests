// Damages a few bytes of a crop, a plant, a target or a confidence.

import /src/chance { Ratio }
import /src/crop { Crop }
import /odds { Progeny }

type Input = Int where 0 <= it <= 3

const sound_description = """
  gene A A a
  gene B B b
  link A B 1/8
  trait t
    if A=a/a B=B/_ then x
    otherwise y
  trait u v w
    if B=b/b then v
    otherwise w
  """

test "damaged input is used or refused, and never panics" (edits: List<(u8, u8)>, input: Input) {
  var inputs = [sound_description, "A=A/a B=b/B", "t=x", "95%"].map(text => copy text.bytes)
  edit damaged = inputs[input]
  for (at, byte) in edits.first_items(3) {
    damaged[Int(at) % damaged.size] = if byte < 200 {
      sound_description[Int(byte) % sound_description.size]
    } else {
      byte
    }
  }

  predict(inputs) catch problem { expect not problem.message.is_empty() }
}

fn predict(inputs: [List<u8>]) {
  crop = Crop.compile(inputs[0])
  parent = crop.read_plant(inputs[1])
  progeny = Progeny.of(crop, parent, parent)
  expect not progeny.phenotypes().is_empty()
  if Ratio.parse(inputs[3]) is some(confidence) { _ = progeny.plan(inputs[2], confidence) }
}
