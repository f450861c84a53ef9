// Writes a report as text, for a person to read.
import acceptance { Finding, HoleReport, Report, Verdict }
import unicode

table headline(verdict: Verdict, has_bore: Bool) -> Str {
  :accept             | _     => "ACCEPT"
  :rework             | false => "REWORK: enlarge the marked holes about their present centers"
  :rework             | true  => "REWORK: cut the marked holes, off center where shown"
  :engineering_review | _     =>
    "ENGINEERING REVIEW: enlarging can't save this part, so cut nothing yet"
}

fn describe(finding: Finding) -> Text {
  match finding {
    :pass => "pass"
    :enlarge(rework) => "enlarge to {rework.min_diameter}..{rework.max_diameter}"
    :bore(bore) => "bore {bore.move} off center to {bore.min_diameter}..{bore.max_diameter}"
    :oversized => "oversized"
    :out_of_position => "out of position"
    :undersized => "undersized"
  }
}

fn row(reported: HoleReport) -> List<Text> {
  judgment = reported.judgment
  [
    reported.id,
    "{judgment.diameter}",
    "{judgment.margin_above_min}",
    "{judgment.margin_below_max}",
    "{judgment.position_error}",
    "{judgment.bonus}",
    "{judgment.position_margin}",
    describe(judgment.finding),
  ]
}

fn bore_line(reported: HoleReport) -> Text? {
  measured = try reported.bore_as_measured
  line = "Bore {reported.id} at ({measured.x}, {measured.y}) as measured"
  on_datums = reported.bore_on_datums else return line
  "{line}, or ({on_datums.x}, {on_datums.y}) on the datums"
}

pub fn write(report: Report) -> Text {
  var rows: List<List<Text>> = [
    ["hole", "diameter", "above min", "below max", "position", "bonus", "margin", "finding"],
  ]

  for reported in report.holes { rows.push(row(reported)) }
  holes = unicode.format_table(rows, [:left, :right, :right, :right, :right, :right, :right, :left])
  to_datums = report.alignment.datum_rotation_degrees.to_fixed(6)
  to_best_fit = report.alignment.pattern_rotation_degrees.to_fixed(6)
  var margins =
    "Least margins, in micrometers: size {report.size_margin}, position {report.position_margin}"
  if report.best_position_margin is some(best) {
    margins.add("\nBest position margin at any permitted rotation, in micrometers: {best}")
  }

  // These are a table of one column, so that an id is shown as it is above, and can't break a line.
  bores: List<List<Text>> = report.holes.filter_map(each => [try bore_line(each)])
  has_bore = not bores.is_empty()
  aims = if has_bore { "\n" + unicode.format_table(bores, [:left]) } else { "" }

  """
    {headline(report.verdict, has_bore)}
    {margins}
    Rotation, in degrees: {to_datums} to the datums, then {to_best_fit} to fit the pattern

    {holes}{aims}
    """
}
