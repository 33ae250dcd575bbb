import random
import ./samples { dealt, plan_of }

// These were worked out from README.md, by another program. People have such links, so they can't
// change.
test "the first release's links open the same worlds" {
  (code, plan) = each(
    ("w5afc9232cc2066c933-46461cd2", plan_of("Loop", 1, "0t-0b 0r~0l")),
    (
      "w5fee9c26d16f1bbe53ee771eb758ec952d8b04645c95f9868c20dc-0c3d4a45",
      plan_of("Café 🐑", 4, "0t-2l 0r~1t 0b-2b 0l-3l 1r-2r 1b-3t 1l-2t 3r~3b"),
    ),
  )

  expect plan_in(code) == plan and code_of(plan) == code
}

const names: List<Name> = ["a", "<b>Café</b> & #1 🐑", "two  spaces", "-%41", "🐑".repeat(30)]

test "any world comes back from its code, which is the same in whatever order it was drawn" (
  count: FieldCount,
  seed: Int,
) {
  plan = dealt(each(names), count, seed)
  expect plan_in(code_of(plan)) == plan
  var joins = plan.world.chart.joins().map(it => Join { ..it, from: it.to, to: it.from })
  var rng = random.new(seed)
  rng.shuffle(edit joins)
  expect Plan.of(plan.name, Chart.of(count, joins)).map(it => code_of(it)) == code_of(plan)
}

test "a code opens nothing if it's cut short, or has a character wrong, missing or added" {
  code = code_of(dealt("Loop", each<FieldCount>(1, 4), 7))
  for at in 0..code.size {
    (before, after) = (code[..at], code[at + 1..])
    expect plan_in(before) is none and plan_in(before + after) is none
    for wrong in "0123456789abcdefABCDEFw-% é🐑".chars {
      damaged = "{before}{wrong}{after}"
      expect damaged == code or plan_in(damaged) is none
      expect plan_in("{before}{wrong}{code[at..]}") is none and plan_in("{code}{wrong}") is none
    }
  }
}

fn forged(numbers: [u8], name: [u8]) -> Plan? {
  plan_in(seal.sealed("w{codec.hex(masked(concat([numbers, name])))}"))
}

test "a good checksum doesn't let in a bad world or a bad name" {
  expect forged([1, 4, 6, 0, 2], "Loop") == plan_of("Loop", 1, "0t-0b 0r-0l")
  bad_worlds: List<List<u8>> = [
    [],
    [0],
    [5, 4, 6, 0, 2],
    [4, 4, 6, 0, 2],
    [1, 0, 6, 4, 2],  // Two edges are joined to themselves.
    [1, 4, 4, 0, 2],  // Two have the same partner.
    [1, 5, 6, 0, 2],  // A join is twisted at one end.
    [1, 8, 6, 0, 2],  // One leads to a field that isn't there.
    [1, 255, 6, 0, 2],
    [2, 4, 6, 0, 2, 12, 14, 8, 10],  // It's in two pieces.
  ]

  expect bad_worlds.filter(numbers => forged(numbers, "Loop") is not none) == []
  for name in ["", " ", " Loop", "Loop\u{a0}", "a".repeat(31)] {
    expect forged([1, 4, 6, 0, 2], name) is none
  }

  expect forged([1, 4, 6, 0, 2], [0xff]) is none
}

test "no text makes the reader panic" (text: Text, numbers: List<u8>) {
  expect plan_in(text) is none
  _ = forged(numbers, text)
}
