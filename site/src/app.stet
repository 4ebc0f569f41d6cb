// The page: a map that fills the window.
import browser
import gpu
import graphics
import shading { vec2 }
import extra/gestures
import widgets/toasts
import ./draw/painter { Painter }
import ./draw/sheet { Sheet }
import ./page/session
import ./page/camera { Camera }

var screen: HTMLCanvasElement? = none
var has_gpu: Bool? = none
var lens = Camera {}
var pointers = gestures.Pointers.new()

// A browser may take its GPU away, as after a long sleep, and then have none for a while.
task find_gpu {
  loop {
    @has_gpu = await gpu.start()
    if @has_gpu == true {
      await gpu.lost()
      @has_gpu = none
    }

    await sleep(2s)
  }
}

task play {
  run while @has_gpu == true and @screen is some(canvas)

  var artist = Painter()
  @lens = Camera.filling(vec2(F32(canvas.client_width), F32(canvas.client_height)))
  var last_frame = await Window.next_frame()
  loop {
    now = await Window.next_frame()

    // A hidden tab gets no frames, so the gap is limited.
    session.pass_time(min((now - last_frame) / 1000, 0.25))
    last_frame = now
    graphics.resize_to_display(canvas)
    view = @lens.view()
    artist.draw(
      canvas,
      Sheet {
        view,
        pixel: view.size.x / F32(canvas.width),
        seconds: F32(now / 1000),
        month: F32(session.shown_month),
      },
      session.world,
    )
  }
}

view Page() {
  <main>
    <canvas
      role="img"
      aria-label="A map"
      on.mount={@screen = element}
      on.pointerdown={@pointers.press(event)}
      on.pointermove={if @pointers.move(event) is some(motion) { @lens.follow(motion) }}
      on.pointerup={
        if @pointers.lift(event) {
          session.found_market(@lens.place_under(vec2(F32(event.x), F32(event.y))))
        }
      }
      on.pointercancel={@pointers.cancel(event)}
      on.wheel.prevent={@lens.follow(gestures.wheel(event, always_zooms: true))}
    ></canvas>
    if @has_gpu == false { <p>"This page needs WebGPU."</p> }
    <toasts.ToastList/>
  </main>
}
