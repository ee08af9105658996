// The page: it draws the mountain on each frame, and lets the viewer pan and zoom.
import browser
import gpu
import graphics
import extra/gestures
import ./draw/light { Light }
import ./draw/scene { Scene }
import ./map/viewport { Viewport }

var screen: HTMLCanvasElement? = none
var has_gpu: Bool? = none
var shown = Viewport(1280.0, 720.0)
var pointers = gestures.Pointers.new()

// A browser may take its GPU away, as after a long sleep, and then have none for a while.
task find_gpu {
  loop {
    @has_gpu = await gpu.start()
    if @has_gpu == true {
      await gpu.lost()
      @has_gpu = none
    }

    await sleep(2s)
  }
}

task draw {
  run while @has_gpu == true and @screen is some(canvas)

  scene = Scene()
  loop {
    now = await Window.next_frame()
    (width, height) = (F64(max(canvas.client_width, 1)), F64(max(canvas.client_height, 1)))
    if (width, height) != (@shown.width, @shown.height) { @shown = Viewport(width, height) }
    graphics.resize_to_display(canvas)
    camera = @shown.camera()
    scene.draw(
      canvas,
      Light(camera, camera.size.x / F32(canvas.width), F32(@shown.zoom()), 7000, F32(now / 1000.0)),
    )
  }
}

view Page() {
  <main>
    <canvas
      role="img"
      aria-label="A map of a mountain with three valleys"
      on.mount={@screen = element}
      on.pointerdown={@pointers.press(event)}
      on.pointermove={if @pointers.move(event) is some(motion) { @shown.follow(motion) }}
      on.pointerup={@pointers.lift(event)}
      on.pointercancel={@pointers.cancel(event)}
      on.wheel.prevent={@shown.follow(gestures.wheel(event, always_zooms: true))}
    ></canvas>
    if @has_gpu == false { <p>"This page needs WebGPU."</p> }
  </main>
}
