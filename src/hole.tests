const with_bonus = Callout {
  min_diameter: 8000,
  max_diameter: 8100,
  position_tolerance: 200,
  earns_bonus: true,
}

const without_bonus = Callout { ..with_bonus, earns_bonus: false }

fn enlarge_to(min_diameter: Diameter) -> Finding {
  :enlarge(Rework { min_diameter, max_diameter: 8100 })
}

test "size limits hold to the micrometer" {
  callout = each(with_bonus, without_bonus)
  expect judge(callout, 7999, 0).finding == enlarge_to(8000)
  expect judge(callout, 8000, 0).finding == :pass
  expect judge(callout, 8100, 0).finding == :pass
  expect judge(callout, 8101, 0).finding == :oversized
}

test "a larger hole earns room only if the drawing says so" {
  expect judge(with_bonus, 8040, 240).finding == :pass
  expect judge(without_bonus, 8040, 200).finding == :pass
  expect judge(without_bonus, 8040, 201).finding == :out_of_position
}

test "a hole is enlarged for position, but not past its largest size" {
  expect judge(with_bonus, 8040, 241).finding == enlarge_to(8041)
  expect judge(with_bonus, 7900, 300).finding == enlarge_to(8100)
  expect judge(with_bonus, 8040, 301).finding == :out_of_position
}

test "an oversized hole doesn't pass on position credit, and earns none for its excess" {
  expect judge(with_bonus, 8150, 320) == Judgment {
    finding: :oversized,
    diameter: 8150,
    margin_above_min: 150,
    margin_below_max: -50,
    position_error: 320,
    bonus: 100,
    position_margin: -20,
  }
}

test "with zero tolerance, a hole has only the room that it earns" {
  callout = Callout { ..with_bonus, position_tolerance: 0 }
  expect judge(callout, 8000, 0).finding == :pass
  expect judge(callout, 8000, 1).finding == enlarge_to(8001)
}

test "a hole is offered rework only if the range is as wide as its callout asks" {
  callout = Callout { ..with_bonus, min_rework_range: 20 }
  expect judge(callout, 8020, 241).finding == enlarge_to(8041)
  expect judge(callout, each(7990, 8020, 8079), 280).finding == enlarge_to(8080)
  expect judge(callout, each(7990, 8020, 8080), 281).finding == :out_of_position
}

test "an undersized hole that needs no bonus has the whole range" {
  callout = Callout { ..each(with_bonus, without_bonus), min_rework_range: 100 }
  expect judge(callout, 7990, 200).finding == enlarge_to(8000)
  expect judge(callout, 7990, 201).finding == :out_of_position
}
