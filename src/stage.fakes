// A change to a stage that no drop made, for tests. It needs stage.stet's own rights, and the other
// shared helpers are in helpers.tests.

pub fn add_stroke(edit stage: Stage, new: Stroke) { stage.strokes.push(new) }
