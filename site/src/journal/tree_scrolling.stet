// Whether the family tree may scroll the page to the followed pair's row. On a phone that would
// pull the Look back slider from under the finger, so the slider pauses it until a pair is next
// picked. The tree can't keep this itself, since it isn't drawn in the years before its pair's
// arrival.

pub var is_paused = false

pub fn pause() { @is_paused = true }
pub fn resume() { @is_paused = false }
