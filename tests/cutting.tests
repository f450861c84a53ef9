// A part that's cut as its report says is then accepted.
import random
import server/scenarios
import /acceptance { Callout, Coordinate, MeasuredHole, Point, inspect }
import ./helpers/command { run_on }
import ./helpers/random_parts { each_extras, each_kind, random_part }
import ./helpers/samples { Made, Sample, bolt_hole, borable_with_least_cut, findings, good, ring }

test "a part is accepted once one hole is bored and another is enlarged, as told" with scenarios {
  var made =
    ring([Made { outward: 160 }, Made { outward: 111 }, good, good], borable_with_least_cut)
  told = run_on(made)
  expect told.exit_code == 3
  expect told.stdout.starts_with("REWORK: cut the marked holes, off center where shown\n")
  expect told.stdout.contains("  bore 20 off center to 8090..8100\nH2 ")
  expect told.stdout.contains("  enlarge to 8040..8100\nH3 ")
  expect told.stdout.ends_with(
    "\n\nBore H1 at (400140, 0) as measured, or (400140, 0) on the datums\n"
  )

  made.measurements.holes[0] = MeasuredHole { id: "H1", x: 400_140, y: 4, diameter: 8090 }
  made.measurements.holes[1].diameter = 8040
  cut = run_on(made)
  expect cut.exit_code == 0
  expect cut.stdout.starts_with("ACCEPT\nLeast margins, in micrometers: size 10, position 9\n")
}

// If the part is for rework, this cuts each hole to the size that's picked from its range, lands
// each bore anywhere within its accuracy, and inspects the part again.
fn expect_accepted_once_cut(sample: Sample, seed: u32, pick: fn(Int, Int) -> Int) {
  report = sample.report()
  if report.verdict != :rework { return }

  var rng = random.new(seed), cut = copy sample.measurements
  for i, reported in report.holes {
    if reported.judgment.finding is :enlarge(rework) {
      cut.holes[i].diameter = pick(rework.min_diameter, rework.max_diameter)
    } else if reported.judgment.finding is :bore(bore) {
      aim = reported.bore_as_measured else panic("a bore has an aim")
      accuracy = sample.callout_of(i).boring_accuracy else panic("only a callout permits a bore")
      stray_x = rng.between(-accuracy, accuracy)
      stray_y = rng.between(-1, 1) * (accuracy * accuracy - stray_x * stray_x).isqrt()

      // A file couldn't describe a hole that's bored beyond the largest coordinate.
      x = Coordinate.of(aim.x + stray_x) else return
      y = Coordinate.of(aim.y + stray_y) else return
      diameter = pick(bore.min_diameter, bore.max_diameter)
      cut.holes[i] = MeasuredHole { id: reported.id, x, y, diameter }
    }
  }

  expect inspect(sample.drawing, cut).verdict == :accept
}

test "a part is accepted after its rework, anywhere in the suggested ranges" (seed: u32) {
  made = random_part(each_kind(), seed, each_extras())
  var rng = random.new(seed +% 3)
  expect_accepted_once_cut(made, seed, (low, high) => [low, high][rng.below(2)])
  expect_accepted_once_cut(made, seed, (low, high) => rng.between(low, high))
}

test "a part where rounding decides is accepted once it's cut to the low ends of its ranges" {
  seed = u32(each(0..2000))
  expect_accepted_once_cut(random_part(:knife_edge, seed), seed, (low, _) => low)
}

// The clocking feature is measured `askew` of its place, so that the datums turn the ring a little.
fn large_ring(radius: Int, askew: Int, holes: [Made]) -> Sample {
  var made = ring(holes, Callout { ..bolt_hole, min_cut: 20 }, rotation: 0.02, radius: radius)
  made.measurements.datums.clocking = Point { x: askew, y: 380_000 }
  made
}

// At its best turn, H1's error is 290 and 0.83 picometers.
test "a part that's cut as told is accepted, though a hole needs most of the picometer" {
  holes = [Made { outward: 145, ahead: 1 }, Made { outward: 120, ahead: -20 }, good, good]
  var made = large_ring(1_200_000, askew: 20, holes: holes)
  expect made.report().verdict == :rework
  expect findings(made.report()) is [:enlarge(_), :enlarge(_), :pass, :pass]
  expect_accepted_once_cut(made, 0, (low, _) => low)

  made.measurements.holes[0].diameter = 8090
  made.measurements.holes[1].diameter = 8044
  expect made.report().verdict == :accept
}

// At its best turn, H1's error is 244 and 0.9999 picometers, which only rounding tells from a whole
// one.
test "a part that's cut as told is accepted, though a hole needs all of the picometer" {
  holes = [
    Made { outward: 122, ahead: 1 },
    Made { outward: 115, ahead: 19 },
    good,
    Made { ahead: 21 },
  ]
  made = large_ring(1_000_000, askew: 8, holes: holes)
  expect made.report().verdict == :rework
  expect_accepted_once_cut(made, 0, (low, _) => low)
}
