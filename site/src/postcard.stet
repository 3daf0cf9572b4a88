// Saves what's in view as a picture to send to a friend.
import browser
import widgets/toasts
import ./cliff_canvas
import ./game
import ./words

pub action save() {
  skip if running

  stage = cliff_canvas.element()
  name = "seabirds-year-{game.colony.year}.png"
  if await framed(stage)?.blob("image/png") is some(picture) {
    Files.download(File([picture], name, type: "image/png"))
  } else {
    toasts.show("This browser couldn't make the picture.", kind: :error)
  }
}

// The view, in a paper border with a line of writing under it.
fn framed(stage: HTMLCanvasElement) -> HTMLCanvasElement? {
  card = try document.create_element("canvas").as<HTMLCanvasElement>()
  border = stage.width / 40
  card.width = stage.width + 2 * border
  card.height = stage.height + 4 * border

  pen = try card.get_context("2d")
  pen.fill_style = "#f8f3e8"
  pen.fill_rect(0, 0, card.width, card.height)
  pen.draw_image(stage, border, border)
  pen.fill_style = "#2b2a2e"
  pen.font = "italic {border}px Georgia, serif"
  pen.text_align = :center
  greeting = "Greetings from my sea stack. Year {game.colony.year}, and {words.pairs(game.residents.size)} nesting."
  pen.fill_text(greeting, card.width / 2, card.height - border * 6 / 5)
  card
}
