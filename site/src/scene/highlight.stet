// The yellow that picks things out on the canvas. style.css has the same one,
// as --highlight-yellow.

const channels = "255 226 120"

pub const highlight = "rgb({channels})"

pub fn faded_highlight(opacity: F64) -> Text { "rgb({channels} / {opacity})" }
