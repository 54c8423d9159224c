// The canvas, which is painted afresh for every frame.
import browser
import ./game
import ./picture/layout
import ./picture/scene { Scene }

fn animate(canvas: HTMLCanvasElement) {
  pen = canvas.get_context("2d") else return
  loop {
    now = await Window.next_frame()
    fit_to_screen(canvas)
    scene.draw(pen, Scene { load: game.load, cloths: game.wet_cloths, time: now / 1000.0 })
  }
}

// Gives the canvas a pixel for each of the screen's, so that its lines are sharp.
fn fit_to_screen(canvas: HTMLCanvasElement) {
  width = (F64(canvas.client_width) * min(window.device_pixel_ratio, 2.0)).to_int_clamped()
  if width == canvas.width { return }
  canvas.width = width
  canvas.height = (F64(width) * layout.height / layout.width).to_int_clamped()
}

pub view Stage() {
  <canvas role="img" aria-label="The toaster" on.mount={await animate(element)}></canvas>
}
