// The canvas: it's drawn on each frame, and takes the pointer.
import browser
import gpu
import graphics
import extra/gestures
import extra/zoomable/buttons
import ../draw/light { Light }
import ../draw/scene { Scene }
import ./camera
import ./overlay
import ./session
import ./tools

var screen: HTMLCanvasElement? = none
var has_gpu: Bool? = none

// A browser may take its GPU away, as after a long sleep, and then have none for a while.
task find_gpu {
  loop {
    @has_gpu = await gpu.start()
    if @has_gpu == true {
      await gpu.lost()
      @has_gpu = none
    }

    await sleep(2s)
  }
}

task fit_window {
  run while @screen is some(canvas)

  loop {
    camera.fit_window(F64(max(canvas.client_width, 1)), F64(max(canvas.client_height, 1)))
    await Window.wait_for(["resize"])
  }
}

task draw {
  run while @has_gpu == true and @screen is some(canvas)

  var scene = Scene(session.world)
  loop {
    now = await Window.next_frame()
    graphics.resize_to_display(canvas)
    scene.draw(canvas, session.world, light_on(canvas, now), overlay.all)
  }
}

fn light_on(canvas: HTMLCanvasElement, milliseconds: F64) -> Light {
  seen = camera.shown.camera()

  // The seconds start over each hour, since an F32 that grew all day would move in jerks.
  seconds = F32(milliseconds / 1000.0 % 3600.0)
  natural = Light(
    seen,
    seen.size.x / F32(canvas.width),
    F32(camera.shown.zoom()),
    F32(session.world.time),
    seconds,
  )

  Light { ..natural, floodlight: if session.is_floodlit { 1 } else { 0 } }
}

pub view Stage() {
  <canvas
    id="map"
    role="img"
    aria-label="A mountain with three valleys, and the skiers on its lifts and runs"
    on.mount={@screen = element}
    class.drawing={tools.tool != :look}
    tabindex="0"
    on.keydown={tools.press_key(event)}
    on.pointerdown={tools.press(event)}
    on.pointermove={tools.move(event)}
    on.pointerup={tools.release(event)}
    on.pointercancel={tools.cancel(event)}
    // A browser follows a tap with a click, on whatever is under the finger by then. That could be
    // a control on the card that the tap has just opened.
    on.touchend={event.prevent_default()}
    on.contextmenu={event.prevent_default()}
    on.wheel.prevent={camera.follow(gestures.wheel(event, always_zooms: true))}
  ></canvas>
  <div class="zoom">
    <buttons.Buttons
      can_zoom_in={camera.shown.can_zoom_in()}
      can_zoom_out={camera.shown.can_zoom_out()}
      on.zoom={camera.zoom_by(value)}
    />
  </div>
  if @has_gpu == false {
    <p class="no-gpu">"This page needs WebGPU to draw the mountain."</p>
  }
}
