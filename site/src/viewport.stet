// How large the window is, which layout suits that, and whether a pinch has zoomed the page in.
import browser
import ./layout { tall, wide }

pub var window_size = Window.size()
pub live layout = if @window_size.0 < @window_size.1 * 4 / 5 { tall } else { wide }

// While this is true, part of the page is off the screen.
pub var is_zoomed_in = false

task follow_window {
  loop {
    await Window.wait_for(["resize"])
    @window_size = Window.size()
  }
}

task follow_zoom {
  // As a phone turns, the page may get its new width after the viewport does.
  restart on @window_size

  viewport = window.visual_viewport else return
  loop {
    // The page's width is rounded to a whole pixel, and the viewport's isn't.
    @is_zoomed_in = viewport.width < F64(document.document_element.client_width) - 1.0
    _ = await viewport.next_resize()
  }
}
