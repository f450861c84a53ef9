// A drawing from examples/, and a part for each verdict.
pub const example_drawing: Str = embed "../../examples/drawing.json"
pub const good_part: Str = embed "../../examples/accept.json"
pub const reworkable_part: Str = embed "../../examples/rework.json"
pub const lost_part: Str = embed "../../examples/review.json"
