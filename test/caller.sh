#!/bin/sh
# Adds the library to a new project, as a user would, and calls it from there.
set -eu

library=$(cd "$(dirname "$0")/.." && pwd)
scratch=$(mktemp -d)
trap 'rm -rf "$scratch"' EXIT

stet new "$scratch/caller" tool empty
cd "$scratch/caller"
stet add "$library" shop/acceptance
cp "$library/examples/drawing.json" "$library/examples/rework.json" src

cat > src/main.stet <<'END'
import json
import shop/acceptance { Aim, Bore, Drawing, Measurements }

const drawing_json: Str = embed "drawing.json"
const rework_json: Str = embed "rework.json"

fn describe(bore: Bore, aim: Aim?) -> Text {
  Aim { x, y } = aim else panic("a bore on this drawing has both aims")
  "{bore.move} toward ({x}, {y}), from {bore.min_diameter} to {bore.max_diameter}"
}

fn main() {
  drawing = json.decode_strict<Drawing>(drawing_json)
  measurements = json.decode_strict<Measurements>(rework_json)
  report = acceptance.inspect(drawing, measurements)
  Console.print("{report.verdict.name}, with a position margin of {report.position_margin}")

  _ = acceptance.inspect(drawing, Measurements { ..measurements, holes: [] }) catch e {
    Console.print("{e}")
  }

  var boring = copy drawing
  boring.callout.earns_bonus = false
  boring.callout.boring_accuracy = 4
  for hole in acceptance.inspect(boring, measurements).holes {
    if hole.judgment.finding is :bore(bore) {
      Console.print(describe(bore, hole.bore_as_measured))
      Console.print(describe(bore, hole.bore_on_datums))
    }
  }

  var cutting = drawing
  cutting.callout.min_cut = 40
  for hole in acceptance.inspect(cutting, measurements).holes {
    if hole.judgment.finding is :enlarge(rework) {
      Console.print("{hole.id} from {rework.min_diameter} to {rework.max_diameter}")
    }
  }

  cutting.callout.min_cut = 113
  for hole in acceptance.inspect(cutting, measurements).holes {
    if hole.judgment.finding is :undersized { Console.print("{hole.id} has no room for a cut") }
  }
}
END

stet build --dev -o tmp/caller
tmp/caller > printed
diff - printed <<'END'
rework, with a position margin of -36
hole H1 wasn't measured
34 toward (366566, 300379), from 8099 to 8100
34 toward (-291325, -291464), from 8099 to 8100
H3 from 8028 to 8100
H6 from 8061 to 8100
H3 has no room for a cut
END
