// The page: it draws the mountain on each frame, and lets the viewer pan and zoom.
import browser
import gpu
import graphics
import extra/gestures
import widgets/tooltips { Tooltips }
import ./draw/light { Light }
import ./draw/scene { Scene }
import ./map/viewport { Viewport }
import ./page/dashboard { ClockPanel, Tally }
import ./page/session

var screen: HTMLCanvasElement? = none
var has_gpu: Bool? = none
var shown = Viewport(1280.0, 720.0)
var pointers = gestures.Pointers.new()

// A browser may take its GPU away, as after a long sleep, and then have none for a while.
task find_gpu {
  loop {
    @has_gpu = await gpu.start()
    if @has_gpu == true {
      await gpu.lost()
      @has_gpu = none
    }

    await sleep(2s)
  }
}

task keep_time {
  var last_frame = await Window.next_frame()
  loop {
    now = await Window.next_frame()

    // A hidden tab gets no frames, so the gap is limited.
    session.let_time_pass(min(now - last_frame, 100.0) / 1000.0)
    last_frame = now
  }
}

task draw {
  run while @has_gpu == true and @screen is some(canvas)

  var scene = Scene(session.world)
  loop {
    now = await Window.next_frame()
    (width, height) = (F64(max(canvas.client_width, 1)), F64(max(canvas.client_height, 1)))
    if (width, height) != (@shown.width, @shown.height) { @shown = Viewport(width, height) }
    graphics.resize_to_display(canvas)
    camera = @shown.camera()
    scene.draw(
      canvas,
      session.world,
      Light(
        camera,
        camera.size.x / F32(canvas.width),
        F32(@shown.zoom()),
        F32(session.world.time),
        F32(now / 1000.0),
      ),
    )
  }
}

view Page() {
  <main class="dark">
    <canvas
      role="img"
      aria-label="A map of a mountain with three valleys"
      on.mount={@screen = element}
      on.pointerdown={@pointers.press(event)}
      on.pointermove={if @pointers.move(event) is some(motion) { @shown.follow(motion) }}
      on.pointerup={@pointers.lift(event)}
      on.pointercancel={@pointers.cancel(event)}
      on.wheel.prevent={@shown.follow(gestures.wheel(event, always_zooms: true))}
    ></canvas>
    <header class="bar"><ClockPanel/><Tally/></header>
    <Tooltips/>
    if @has_gpu == false { <p class="no-gpu">"This page needs WebGPU."</p> }
  </main>
}
