// The tray of pieces that the player has left.
import browser
import ../game
import ../paint/pieces { paint_piece }
import ../rules/larder { Kind }
import ../words

pub view Cargo() {
  <div class="cargo" role="group" aria-label="Cargo">
    for kind in game.sea.chart.cargo.map(load => load.0) {
      left = game.plan.layout.cargo_left(kind)
      <button
        class="plain"
        class.spent={left == 0}
        id="hold-{kind.name}"
        aria-pressed={game.held == kind}
        on.click={game.hold(kind)}
      >
        <canvas
          width="220"
          height="150"
          aria-hidden="true"
          on.mount={paint_portrait(element, kind)}
        ></canvas>
        <strong>"{kind.label} " <span>"×{left}"</span></strong>
        <small>{words.purpose(kind)}</small>
      </button>
    }
  </div>
}

fn paint_portrait(canvas: HTMLCanvasElement, kind: Kind) {
  pen = canvas.get_context("2d") else return
  pen.set_transform(2, 0, 0, 2, 110, 118)
  paint_piece(pen, kind)
}
