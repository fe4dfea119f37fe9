// Saves the plate as a file, and copies its link.
import browser
import router
import widgets/toasts
import ./density
import ./figures/plate
import ./painter
import ./studio
import ./words

pub action save_picture() {
  skip if running

  (file_name, sheet) = ("{words.name(studio.design)}.png", copy studio.sheet)
  canvas = document.create_element("canvas")
  painter.paint(canvas, plate.draw(studio.specimen, sheet, :engraved), sheet, sheet.pixels())
  made = if painter.is_painted(canvas) { await canvas.blob("image/png") } else { none }
  if made is some(png) {
    picture = if sheet.paper.is_real { with_density(png) } else { png }
    Files.download(File([picture], file_name, type: "image/png"))
  } else {
    toasts.show("This browser couldn't make the picture, so nothing was saved.", kind: :error)
  }
}

fn with_density(png: Blob) -> Blob {
  Blob([
    png.slice(0, density.header_size),
    Blob([Uint8Array(density.chunk())]),
    png.slice(density.header_size),
  ])
}

pub action copy_link() {
  skip if running

  // After a long drag, the address bar can be a moment behind the router.
  if await Clipboard.write(window.origin + router.url) {
    toasts.show("The link to this mushroom is copied.", kind: :success)
  } else {
    toasts.show("This browser wouldn't copy it. The link is in the address bar.", kind: :warning)
  }
}
