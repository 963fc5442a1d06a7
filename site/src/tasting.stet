// The moment after a bread is served, when it is torn open and judged. The stall waits meanwhile.
import browser
import widgets/dialog
import ./layer_map { draw_map }
import ./paint { Pen, keep_painted, paint_until_reset }
import ./plate { Plate }
import ./queue { name_of }
import ./review { findings, remark, stars_text }
import ./stall { Serving }
import ./status { layers_in }
import ./verdict { Dish, ringgit }

// A bread is torn only once. If the browser resets its graphics, it is drawn again already open.
fn keep_torn_open(canvas: HTMLCanvasElement, serving: Serving) {
  (bread, dish) = (serving.bread, serving.customer.dish)
  await paint_until_reset(canvas, pen => await tear(pen, Plate(bread, canvas.width), dish))
  await keep_painted(canvas, pen => draw_open(pen, Plate(bread, canvas.width), dish))
}

fn tear(pen: Pen, served: Plate, dish: Dish) {
  if not Window.matches_media("(prefers-reduced-motion: reduce)") {
    served.draw(pen, 0.0)
    start = await Window.next_frame()
    loop {
      progress = ((await Window.next_frame()) - start) / 700.0
      if progress >= 1.0 { break }
      served.draw(pen, 1.0 - (1.0 - progress).powi(3))
    }
  }

  draw_open(pen, served, dish)
}

fn draw_open(pen: Pen, served: Plate, dish: Dish) {
  served.draw(pen, 1.0)
  served.draw_counts(pen, dish)
}

pub view Thumbnail(serving: Serving) {
  <canvas
    width="360"
    height="220"
    aria-hidden="true"
    on.mount={
      await keep_painted(element, pen => Plate(serving.bread, element.width).draw(pen, 1.0))
    }
  ></canvas>
}

// Its children stand beside the way back.
pub view Tasting(serving: Serving, way_back: Str, on.close, children: view()) {
  (dish, verdict) = (serving.customer.dish, serving.verdict)

  <dialog.AlertDialog
    class="tasting light"
    aria-label="{dish.title}, torn open"
    on.close={on.close()}
  >
    <figure>
      <canvas
        width="1080"
        height="660"
        role="img"
        aria-label="The torn face, with {layers_in(serving.bread.parcel)}"
        on.mount={await keep_torn_open(element, serving)}
      ></canvas>
      <figcaption>
        "The numbers count the layers along the tear: "
        <span class="key few">"too few"</span>
        <span class="key right">"as ordered"</span>
        <span class="key many">"too many"</span>
      </figcaption>
    </figure>
    <div class="bill">
      <header>
        <div>
          <h2>{dish.title}</h2>
          <p>"Ordered {dish.shade.label}, with {dish.fewest}–{dish.most} layers"</p>
          <p class="stars" role="img" aria-label="{verdict.stars} of 5 stars">
            {stars_text(verdict.stars)}
          </p>
          <p id="pay">"{name_of(serving.customer.who)} pays {ringgit(verdict.pay)}"</p>
          if serving.tip() > 0 { <p id="tip">"and tips {ringgit(serving.tip())}"</p> }
        </div>
        <canvas
          width="200"
          height="200"
          role="img"
          aria-label="The layers, seen from above"
          on.mount={await keep_painted(element, pen => draw_map(pen, serving.bread.parcel, dish))}
        ></canvas>
      </header>
      <blockquote>"“{remark(serving)}”"</blockquote>
      <dl>
        for finding in findings(serving) key finding.topic {
          <div>
            <dt>{finding.topic}</dt>
            <dd>{finding.detail}</dd>
            <dd class="effect" class.good={finding.is_good}>{finding.effect}</dd>
          </div>
        }
      </dl>
      <footer>
        <button class="primary" autofocus on.click={on.close()}>{way_back}</button>
        children()
      </footer>
    </div>
  </dialog.AlertDialog>
}
