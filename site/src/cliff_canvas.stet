// Finding the canvas that the cliff is painted on, which stage.stet puts on the page.
import browser
import page

pub const id: HtmlName = "cliff"

pub fn element() -> HTMLCanvasElement {
  document.element("#{id}").as<HTMLCanvasElement>() else panic("the cliff is a canvas")
}

// Where it is in the window.
pub fn box() -> page.Rect {
  page.rect("#{id}") else panic("the canvas is always on the page")
}
