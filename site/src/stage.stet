// The stall itself: two canvases, and the labels that stand on them.
import browser
import ./game
import ./grip
import ./keys
import ./kitchen { Place, place_count }
import ./paint { Pen, keep_painted }
import ./pointer
import ./queue { Seat, name_of, patience, seat_count }
import ./scene { Scene }
import ./scenery { draw_scenery }
import ./sprites { Sprites }
import ./status { fold_status, status_of }
import ./ticks
import ./vector { Vector }
import ./viewport

const below_bowl = Vector { y: 68.0 }

// The canvases have about one pixel for each of the screen's.
fn sharpness(window_size: (Int, Int), pixel_ratio: F64) -> F64 {
  fit = min(F64(window_size.0) / viewport.layout.width, F64(window_size.1) / viewport.layout.height)
  (fit * pixel_ratio).clamp(0.5, 2.0)
}

fn fit_to_screen(canvas: HTMLCanvasElement) {
  scale = sharpness(viewport.window_size, window.device_pixel_ratio)
  canvas.width = (viewport.layout.width * scale).round()
  canvas.height = (viewport.layout.height * scale).round()
}

fn paint_scenery(pen: Pen) {
  fit_to_screen(pen.canvas)
  draw_scenery(pen, viewport.layout, game.stall.kitchen.conditions)
}

fn animate(pen: Pen) {
  fit_to_screen(pen.canvas)
  var sprites = Sprites(), seconds = 0.0
  loop {
    Scene {
      layout: viewport.layout,
      stall: game.stall,
      hand: grip.hand,
      coming_fold: grip.coming_fold,
      seconds,
    }.draw(pen, edit sprites)

    // Nothing moves behind a card, unless the card comes before a morning.
    await until game.phase is :cooking | :welcome | :opening
    seconds = (await Window.next_frame()) / 1000.0
  }
}

pub view Stage() {
  <div
    class="stage"
    class.tall={viewport.layout.is_tall}
    class.zoomed={viewport.is_zoomed_in}
    style.--aspect={viewport.layout.width / viewport.layout.height}
  >
    <canvas
      key={(viewport.window_size, game.stall.kitchen.conditions)}
      aria-hidden="true"
      on.mount={await keep_painted(element, pen => paint_scenery(pen))}
    ></canvas>
    <canvas
      key={viewport.window_size}
      role="img"
      aria-label="The stall"
      on.mount={await keep_painted(element, pen => await animate(pen))}
      on.pointerdown={pointer.press(event)}
      on.pointermove={pointer.drag(event)}
      on.pointerup={pointer.release(event)}
      on.pointercancel={pointer.cancel(event)}
    ></canvas>
    <ul class="tickets" aria-label="Orders">
      for seat in 0..seat_count { <Ticket seat={seat}/> }
    </ul>
    <Pinned at={viewport.layout.dough_tub + below_bowl}><p class="label">"Dough"</p></Pinned>
    <Pinned at={viewport.layout.oil_bowl + below_bowl}><p class="label">"Oil"</p></Pinned>
    <Pinned at={viewport.layout.bin + below_bowl}><p class="label">"Scraps"</p></Pinned>
    for place in 0..place_count {
      <StatusLabel place={place}/>
      if keys.are_in_use {
        <Pinned at={viewport.layout.places[place] + Vector { x: -112.0, y: -92.0 }}>
          <p class="place-number" aria-current={place == grip.selected}>"{place + 1}"</p>
        </Pinned>
      }
    }
    if viewport.is_zoomed_in and game.phase == :cooking {
      <Pinned at={Vector { x: viewport.layout.width, y: viewport.layout.height } * 0.5}>
        <p class="label tone-waiting" id="zoom-hint">"Pinch to zoom out"</p>
      </Pinned>
    }
  </div>
}

view Ticket(seat: Seat) {
  live is_offered = grip.hand?.gesture is some(:carrying(_))
    and grip.hand?.release(viewport.layout, game.stall.kitchen) is some(:serve(_, to))
    and to == seat

  if game.stall.queue.seats[seat] is some(customer) {
    <li class.offered={@is_offered} style.grid-column={seat + 1}>
      if keys.are_in_use { <p class="place-number">{keys.key_of(seat)}</p> }
      <small>{name_of(customer.who)}</small>
      <strong>{customer.dish.title}</strong>
      <span>"{customer.dish.fewest}–{customer.dish.most} layers"</span>
      <span class="shade-{customer.dish.shade.name}">{customer.dish.shade.label}</span>
      if customer.ordered > 1 { <b class="to-come">"{customer.still_to_come()} to come"</b> }
      if game.stall.queue.mode is :week(_) {
        can_tip = customer.can_still_tip()
        <p class="tip" class.gone={not can_tip}>
          if can_tip { "Tip" } else { "No tip" }
        </p>
      }
      if game.stall.queue.mode != :practice {
        seconds = customer.patience_left.ceil_div(ticks.per_second)
        <progress
          aria-label="Patience"
          class.low={seconds <= 30}
          max={patience / ticks.per_second}
          value={seconds}
        ></progress>
      }
    </li>
  }
}

view StatusLabel(place: Place) {
  live status = match (game.stall.kitchen.places[place], grip.coming_fold) {
    (some(piece), some((folding, crease))) if folding == place => some(fold_status(piece, crease))
    (piece, _) => status_of(piece, place, game.stall.kitchen.conditions)
  }

  if @status is some(status) {
    has_gauge = kitchen.is_on_griddle(place)
    drop = if has_gauge { 112.0 } else { 134.0 }
    <Pinned at={viewport.layout.places[place] + Vector { y: drop }}>
      <p class="label tone-{status.tone.name}" class.under-gauge={has_gauge} id="place-{place}">
        {status.text}
      </p>
    </Pinned>
  }
}

view Pinned(at: Vector, children: view()) {
  <div
    class="pinned"
    style.left="{at.x / viewport.layout.width * 100.0}%"
    style.top="{at.y / viewport.layout.height * 100.0}%"
  >
    children()
  </div>
}
