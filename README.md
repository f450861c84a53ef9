# Machined Part Acceptance

This is a library, with a small command, that judges a machined part by a ring of measured holes,
such as the bolt holes of a jet engine's casing. You give it the drawing and the measurements, and
it gives one of three verdicts:

- **Accept** means that every hole is within its limits of size and position.
- **Rework** means that cutting some holes larger will save the part. The report says how.
- **Engineering review** means that cutting can't save the part, so a person has to decide on it.

It first lines the measurements up with the drawing by the part's reference features, which are
called its datums. It then turns the whole pattern of holes to fit, as far as the drawing permits,
and judges every hole under that one alignment. NOTES.md has the finer rules.

## Judging a part

You need two JSON files, one for the drawing and one for the measurements. Every length in them is a
whole number of micrometers, up to 10 m, with no decimal point. An unknown field is refused.

### The drawing

examples/drawing.json is a sample. A drawing has these fields:

| Field | Meaning |
|-|-|
| `datums.center` | The `x` and `y` of the feature that locates the part, such as its pilot bore. |
| `datums.clocking` | The `x` and `y` of the feature that orients it, such as a dowel hole. It can't be at the center. Leave it out if there's none. |
| `max_rotation_degrees` | How far the pattern may turn either way. 0 fixes it, and 180 frees it. It must be 180 if there's no clocking feature. |
| `clocking_distance_tolerance` | How far the measured distance from the center to the clocking feature may be from the drawn one, either way. Beyond that, the part gets no verdict. It's 1000 if it's left out, and is ignored if there's no clocking feature. |
| `callout` | What the drawing asks of each hole, as below. |
| `holes` | Each hole's `id`, and the `x` and `y` of its true position. A hole may have its own `callout`, which inherits nothing from the pattern's. |

A callout has these fields, of which the last three are optional:

| Field | Meaning |
|-|-|
| `min_diameter`, `max_diameter` | The limits of the hole's size. |
| `position_tolerance` | The diameter of the circle around the true position that the hole's center must lie in. |
| `earns_bonus` | Whether a larger hole earns extra tolerance, which is called its bonus. It's true for a tolerance at maximum material condition. |
| `min_rework_range` | How far apart the ends of a range of diameters must be, for that range to be offered as rework. It can be up to `max_diameter` less `min_diameter`, and is 0 if it's left out. |
| `min_cut` | The least by which a cut must increase a hole's diameter. It's 0 if it's left out. |
| `boring_accuracy` | How far a bore's center may land from where it's aimed. Giving it permits boring off center. |

### The measurements

examples/rework.json is a sample. The measurements have the same `datums` as the drawing, and
`holes` with an `id`, `x`, `y` and `diameter`. They're in the measuring machine's own coordinates,
seen from the same side as the drawing. Each hole must be drawn once and measured once, under
exactly the same id. If the drawing has no clocking feature, a measured one is ignored, even at the
center, but it still has to be a point within 10 m.

### Running the command

Build the command with `stet build -o tmp/acceptance`, and give it the two files:

```console
$ tmp/acceptance examples/drawing.json examples/rework.json
REWORK: enlarge the marked holes about their present centers
Least margins, in micrometers: size -12, position -36
Rotation, in degrees: -1.299935 to the datums, then -0.013731 to fit the pattern

hole  diameter  above min  below max  position  bonus  margin  finding
H1        8031         31         69        25     31     206  pass
H2        8044         44         56        46     44     198  pass
H3        7988        -12        112        67      0     133  enlarge to 8000..8100
H4        8052         52         48        41     52     211  pass
H5        8038         38         62        52     38     186  pass
H6        8021         21         79       257     21     -36  enlarge to 8057..8100
H7        8035         35         65        56     35     179  pass
H8        8029         29         71        36     29     193  pass
```

The exit code is 0 for accept, 3 for rework and 4 for engineering review. It's 2 if the input can't
be judged, and 1 if the report couldn't be written. `--json` prints the same report as JSON.

### Reading the report

Each row describes a hole as it was measured. `above min` and `below max` are its margins of size.
`position` is its position error, which is twice its distance from its true position, since the
tolerance is a diameter. `margin` is the tolerance plus the bonus, less that error. A margin is
negative past its limit. The last column is one of these findings:

| Finding | Its `type` in JSON | Meaning |
|-|-|-|
| pass | `pass` | The hole is good as it stands. |
| enlarge | `enlarge` | The hole will pass if it's enlarged about its present center, to any diameter in the range. |
| bore | `bore` | Enlarging can't save the hole, but boring it off center can. |
| oversized | `oversized` | The hole is too large, wherever it is. |
| undersized | `undersized` | The hole is too small, and `min_cut` leaves it no range that's wide enough, wherever it is. |
| out of position | `out_of_position` | The hole is too far from its true position, and no permitted cut can save it. |

Any of the last three sends the part to review.

Enlarging is taken to be done by a tool that follows the hole, so its ranges take no account of
`boring_accuracy`. A shop whose tool may stray should set `min_rework_range`, and cut above the low
end of the range.

### A part that goes to review

On this part, every hole is 160 micrometers too far along the x axis:

```console
$ tmp/acceptance examples/four_holes/drawing.json examples/four_holes/shifted.json
ENGINEERING REVIEW: enlarging can't save this part, so cut nothing yet
Least margins, in micrometers: size 20, position -420
Best position margin at any permitted rotation, in micrometers: -100
Rotation, in degrees: 0.000000 to the datums, then -0.022918 to fit the pattern

hole  diameter  above min  below max  position  bonus  margin  finding
H1        8020         20         80       453     20    -233  out of position
H2        8020         20         80       640     20    -420  out of position
H3        8020         20         80       453     20    -233  out of position
H4        8020         20         80         1     20     219  pass
```

The pattern is turned to lose the fewest holes, which can make the others look worse than they need
to. So a report for review also gives the best position margin, which is `best_position_margin` in
JSON. That's the highest that the least position margin can be under any one permitted rotation,
with every hole at its measured size.

### A hole that's bored off center

If a callout gives a `boring_accuracy`, a hole that would be out of position may be saved by boring
a larger one that's nearer its true position, and takes in all of the old one. On this part, H1 is
160 micrometers too far from the center:

```console
$ tmp/acceptance examples/four_holes/boring_drawing.json examples/four_holes/stray.json
REWORK: cut the marked holes, off center where shown
Least margins, in micrometers: size 20, position -100
Rotation, in degrees: -90.000000 to the datums, then 0.000000 to fit the pattern

hole  diameter  above min  below max  position  bonus  margin  finding
H1        8020         20         80       320     20    -100  bore 25 off center to 8080..8100
H2        8020         20         80         0     20     220  pass
H3        8020         20         80         0     20     220  pass
H4        8020         20         80         0     20     220  pass

Bore H1 at (500000, 1000135) as measured, or (400135, 0) on the datums
```

The last line says where to aim. The first aim is in the measuring machine's coordinates. The second
is in the drawing's, with the part aligned by its datums alone, without the pattern's further turn.
It's left out if the drawing has no clocking feature. In JSON, the finding has a `move`, a
`min_diameter` and a `max_diameter`, and the aims are `bore_as_measured` and `bore_on_datums`,
beside the hole's `id`.

### Rounding

A position error is rounded up to a whole micrometer, after one picometer is forgiven, so a hole
that's exactly on its limit passes. Lengths are limited to 10 m so that floating-point rounding
stays below that picometer. The rotation is chosen by those same rounded errors, so rounding can't
make a verdict worse when more rotation is permitted.

## The library

Add it to a Stet project with `stet add DIR shop/acceptance`, where DIR is this folder and `shop` is
any scope that you like. Then call `inspect`, which uses no files. acceptance.stet lists its types.
Its inputs can be read from JSON or built directly. A bad value is a failure when it's read, and a
panic when it's built.

```stet
import json
import shop/acceptance { Drawing, Measurements }

pub fn print_rework(drawing: Str, measurements: Str) {
  report = acceptance.inspect(
    json.decode_strict<Drawing>(drawing),
    json.decode_strict<Measurements>(measurements),
  )

  if report.verdict != :rework { return }
  for hole in report.holes {
    if hole.judgment.finding is :enlarge(rework) {
      Console.print("{hole.id}: {rework.min_diameter} to {rework.max_diameter}")
    } else if hole.judgment.finding is :bore(bore) and hole.bore_as_measured is some(aim) {
      Console.print("{hole.id}: {bore.min_diameter} to {bore.max_diameter}, at {aim.x}, {aim.y}")
    }
  }
}
```

## What's proved, and what's only tested

The proofs take the geometry's answers as given, and what they say of a hole holds at the rotation
in its report. The claims on `inspect`, in acceptance.stet, and on `judge`, in src/hole.stet, have
the details. These things are proved:

- A part gets a report exactly when its holes and its clocking feature match its drawing.
- Every hole is judged by its own callout and measurement, under one alignment, which turns the
  pattern no further than the drawing permits.
- Each finding, bonus and margin follows exactly from the hole's size and position error, and the
  verdict and the least margins follow from those. A part is accepted exactly when every hole is
  within its limits, and an oversized hole never passes and is never offered a cut.
- Every rework range only removes metal, stays within the size limits, meets `min_cut` and
  `min_rework_range`, and makes the hole pass. That takes enlarging to keep the hole's center, and a
  bore to leave the error that NOTES.md gives for its move. A hole is given up only if it has no
  such range.
- A hole is bored only if its callout permits that and enlarging can't save it, and the move is the
  one with the widest range. Just the bores have aims, each from its own hole and move.
- One permitted rotation really leaves the best position margin, which is never below the least one.
- The search gives each rotation a score, and if any rotation would pass a part or let rework save
  it, so does the one with the highest score.

These things are only tested:

- The geometry is right. It uses floating point to align the part to its datums, and to find each
  position error, each aim and the turns at which a hole fits.
- The search finds the highest score, and then the widest margin, and no rotation beats the best
  position margin. Random parts are compared with a slow model that tries many rotations.
- A bore that lands within its accuracy of either printed aim takes half of `min_cut` all around,
  and passes.
- A part that's cut as told is then accepted, and permitting more rotation never hurts.
- An inspection never crashes or hangs. The proofs cover those that finish.
- The command reads its files, words its refusals and reports, and exits as described here, and
  another project can add the library and call it.

The limits on the input, such as each number's range, are checked as it's read or built.
