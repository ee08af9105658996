// The canvas: it's drawn on each frame, and takes the pointer.
import browser
import gpu
import graphics
import extra/gestures
import ../draw/light { Light }
import ../draw/marks { Mark }
import ../draw/palette
import ../draw/scene { Scene }
import ./abilities
import ./camera
import ./session

var screen: HTMLCanvasElement? = none
var has_gpu: Bool? = none
var pointers = gestures.Pointers.new()

// A browser may take its GPU away, as after a long sleep, and then have none for a while.
task find_gpu {
  loop {
    @has_gpu = await gpu.start()
    if @has_gpu == true {
      await gpu.lost()
      @has_gpu = none
    }

    await sleep(2s)
  }
}

task draw {
  run while @has_gpu == true and @screen is some(canvas)

  var scene = Scene(session.world)
  loop {
    now = await Window.next_frame()
    camera.fit_window(F64(max(canvas.client_width, 1)), F64(max(canvas.client_height, 1)))
    graphics.resize_to_display(canvas)
    scene.draw(canvas, session.world, light_on(canvas, now), all_marks())
  }
}

fn light_on(canvas: HTMLCanvasElement, milliseconds: F64) -> Light {
  seen = camera.shown.camera()

  // The seconds start over each hour, since an F32 that grew all day would move in jerks.
  seconds = F32(milliseconds / 1000.0 % 3600.0)
  Light(
    seen,
    seen.size.x / F32(canvas.width),
    F32(camera.shown.zoom()),
    F32(session.world.time),
    seconds,
  )
}

fn all_marks() -> List<Mark> {
  abilities.trap_spots.map(spot => marks.around(spot.at(), palette.orange, style: :alarm))
}

pub view Stage() {
  <canvas
    role="img"
    aria-label="A mountain with three valleys, and the skiers on its lifts and runs"
    on.mount={@screen = element}
    on.pointerdown={@pointers.press(event)}
    on.pointermove={if @pointers.move(event) is some(motion) { camera.follow(motion) }}
    on.pointerup={@pointers.lift(event)}
    on.pointercancel={@pointers.cancel(event)}
    on.wheel.prevent={camera.follow(gestures.wheel(event, always_zooms: true))}
  ></canvas>
  if @has_gpu == false {
    <p class="no-gpu">"This page needs WebGPU to draw the mountain."</p>
  }
}
