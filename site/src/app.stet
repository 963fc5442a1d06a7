import browser
import ./layout
import ./paint { pen_of }
import ./scene { draw_scene }
import ./scenery { draw_scenery }
import ./showpiece
import ./sprites { Sprites }

var stall = showpiece.stall()

fn paint(canvas: HTMLCanvasElement) {
  var sprites = Sprites()
  draw_scene(pen_of(canvas), edit sprites, layout.wide, @stall)
}

view Page() {
  <main>
    <div class="stage">
      <canvas
        width="1920"
        height="1215"
        on.mount={draw_scenery(pen_of(element), layout.wide)}
      ></canvas>
      <canvas
        width="1920"
        height="1215"
        role="img"
        aria-label="The stall"
        on.mount={paint(element)}
      ></canvas>
    </div>
  </main>
}
