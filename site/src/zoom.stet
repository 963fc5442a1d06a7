// Whether a pinch has zoomed the page in, so that part of it is off the screen.
import browser
import ./game

pub var is_zoomed_in = false

task follow_zoom {
  // As a phone turns, the page may get its new width after the viewport does.
  restart on game.window_size

  viewport = window.visual_viewport else return
  loop {
    // The page's width is rounded to a whole pixel, and the viewport's isn't.
    @is_zoomed_in = viewport.width < F64(document.document_element.client_width) - 1.0
    _ = await viewport.next_resize()
  }
}
