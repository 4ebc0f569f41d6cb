// The canvas, and the loop that moves time on and draws each frame.
import browser
import gpu
import graphics
import shading { vec2 }
import extra/gestures
import widgets/toasts
import ../draw/painter { Painter }
import ../draw/pointer { Ring }
import ../draw/sheet { Sheet }
import ../grow/market
import ../story/names
import ./calendar
import ./lens
import ./looking
import ./session
import ./tools

var screen: HTMLCanvasElement? = none
pub var has_gpu: Bool? = none

// A browser may take its GPU away, as after a long sleep, and then have none for a while.
task find_gpu {
  loop {
    @has_gpu = await gpu.start()
    if @has_gpu == true {
      await gpu.lost()
      @has_gpu = none
    }

    await sleep(2s)
  }
}

task play {
  run while @has_gpu == true and @screen is some(canvas)
  restart on session.edition

  var artist = Painter(), last_frame = await Window.next_frame()
  loop {
    now = await Window.next_frame()

    // A hidden tab gets no frames, so the gap is limited.
    seconds = min((now - last_frame) / 1000, 0.25)
    last_frame = now
    calendar.pass_time(seconds)
    graphics.resize_to_display(canvas)
    window_size = vec2(F32(max(canvas.client_width, 1)), F32(max(canvas.client_height, 1)))
    lens.update(window_size, F32(seconds))
    artist.draw(canvas, sheet_for(canvas, now), session.world, tool_ring())
  }
}

pub action save_picture() {
  skip if running

  canvas = @screen else return
  name = "{names.of_town(session.world.seed)} {calendar.year}.png"
  match await canvas.blob("image/png") {
    some(picture) => Files.download(File([picture], name))
    none => toasts.show("The picture couldn't be saved.", kind: :error)
  }
}

fn steer(event: KeyEvent) {
  motion = gestures.key(event, lens.camera.window.x, lens.camera.window.y) else return
  event.prevent_default()
  lens.move(motion)
}

fn sheet_for(canvas: HTMLCanvasElement, milliseconds: F64) -> Sheet {
  view = lens.camera.view()
  Sheet {
    view,
    pixel: view.size.x / F32(canvas.width),
    seconds: F32(milliseconds / 1000),
    month: F32(calendar.exact_month),
    variety: F32(session.world.seed.floor_mod(199)),
  }
}

fn tool_ring() -> Ring? {
  if tools.in_hand == :look {
    return Ring { center: (try looking.place).center(session.world), radius: 10 }
  }

  center = lens.camera.place_under(try tools.hover)
  radius = tools.in_hand.brush.map(brush => session.world.brush_radius(brush, center))
  Ring { center, radius: radius else market.radius }
}

pub view TownMap() {
  <canvas
    role="img"
    aria-label="A map of the town and the country around it"
    tabindex="0"
    on.mount={@screen = element}
    on.keydown={steer(event)}
    on.pointerdown={tools.press(event)}
    on.pointermove={tools.move(event)}
    on.pointerup={tools.lift(event)}
    on.pointercancel={tools.cancel(event)}
    on.pointerleave={tools.leave()}
    on.contextmenu={event.prevent_default()}
    on.wheel.prevent={lens.move(gestures.wheel(event, always_zooms: true))}
  ></canvas>
  <div class="sight"></div>
}
