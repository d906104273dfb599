// Paints the puffs on a canvas that lies between the river and the organ.
import browser
import math { tau }
import ../session
import ./places
import ./puffs { Air, Kind }

// The canvas runs past the scene's top and right, where the steam goes. Steam has no sharp edges,
// so it can do with fewer pixels than the screen has.
const headroom = 300.0
const canvas_width = 1500.0
const resolution = 0.6

table color(kind: Kind) -> Str {
  :plume or :wisp => "#fff4ec"
  :smoke          => "#0c0914"
  :droplet        => "#82f5d7"
  :spark          => "#ffb446"
}

pub view Plumes() {
  <canvas
    width={(canvas_width * resolution).to_fixed(0)}
    height={((places.height + headroom) * resolution).to_fixed(0)}
    style.width="{100.0 * canvas_width / places.width}%"
    aria-hidden="true"
    on.mount={await animate(element)}
  ></canvas>
}

fn animate(canvas: HTMLCanvasElement) {
  pen = canvas.get_context("2d") else return
  pen.scale(resolution, resolution)
  pen.translate(0, headroom)
  var air = Air(), last_frame = await Window.next_frame()
  loop {
    now = await Window.next_frame()
    air.advance(min(now - last_frame, 50.0) / 1000.0, session.organ, session.latest)
    last_frame = now
    paint(pen, air)
  }
}

// Each puff is a plain disc, and many faint ones overlap to make a cloud.
fn paint(pen: CanvasRenderingContext2D, air: Air) {
  pen.clear_rect(0, -headroom, canvas_width, places.height + headroom)
  for puff in air.puffs {
    pen.global_alpha = puff.opacity()
    pen.fill_style = color(puff.kind)
    pen.begin_path()
    pen.arc(puff.at.x, puff.at.y, puff.radius(), 0, tau)
    pen.fill()
  }
}
