// The tool that's in hand, and what the pointer does with it.
import shading { Vec2, vec2 }
import extra/gestures
import widgets/toasts
import ../grow/world { Brush }
import ./calendar
import ./double_click
import ./keeping
import ./lens
import ./looking
import ./opening
import ./session

pub table Tool | label: Str | brush: Brush? | hint: Str {
  market       | "Market"   | none          | "Tap open ground to lay out a market square."
  river        | "River"    | :river        | "Drag to paint a river."
  hill         | "Hill"     | :hill         | "Tap or drag to raise hills."
  level        | "Level"    | :level        | "Drag to fill in water and wear down hills."
  look         | "Look"     | none          | "Tap a house or a street to learn its past."
}

pub var in_hand = Tool.market

// Where a mouse is over the map, in the window's pixels.
pub var hover: Vec2? = none

var pointers = gestures.Pointers.new()

// Only one finger or the main button uses a tool. Anything else moves the map, until all are
// lifted.
var is_using_tool = false

pub fn pick(tool: Tool) { @in_hand = tool }

pub fn press(event: PointerEvent) {
  if double_click.is_second(event) { return }

  @pointers.press(event)
  @is_using_tool = event.button == 0 and @pointers.count() == 1 and not opening.open.running
  if @is_using_tool { session.begin_stroke() }
}

// A key that's held down, or pressed in the middle of a drag, carries on the stroke.
pub fn use_in_middle(is_repeat: Bool) {
  is_dragging = @is_using_tool and @pointers.count() > 0
  if not is_repeat and not is_dragging { session.begin_stroke() }
  use_at(lens.camera.center)
}

pub fn move(event: PointerEvent) {
  @hover = if event.touch { none } else { pixel_at(event.x, event.y) }
  motion = @pointers.move(event) else return
  if @is_using_tool and @in_hand.brush is some(brush) {
    from = place_at(motion.x - motion.dx, motion.y - motion.dy)
    to = place_at(motion.x, motion.y)

    // A pen that's at rest goes on reporting, and paint that goes nowhere would be a tap.
    if from != to { session.paint(brush, from, to) }
  } else {
    lens.move(motion)
  }
}

pub fn lift(event: PointerEvent) {
  if @pointers.lift(event) and @is_using_tool { use_at(place_at(event.x, event.y)) }
  keep_deed()
}

pub fn cancel(event: PointerEvent) { @pointers.cancel(event) }

pub fn leave() { @hover = none }

fn use_at(place: Vec2) {
  if opening.open.running { return }

  if @in_hand.brush is some(brush) {
    session.paint(brush, place, place)
  } else if @in_hand == :look {
    looking.look_at(place)
  } else {
    found_market(place)
  }

  keep_deed()
}

// The past can't be changed, so this comes back to the present.
fn found_market(place: Vec2) {
  session.found_market(place) catch refusal { return toasts.show(refusal.reason) }
  calendar.play_from_latest()
  @in_hand = :look
  lens.set_mode(:following)
}

pub live can_undo_stroke = not opening.open.running and session.can_undo_stroke

pub fn undo_stroke() {
  if opening.open.running {
    return toasts.show("No stroke can be taken back while a town opens.")
  }

  session.undo_stroke() catch refusal { return toasts.show(refusal.reason) }
  keep_deed()
}

// Until a stroke, a market or an undo is kept, the browser would have to ask before leaving.
fn keep_deed() { keeping.keep_now() }

fn pixel_at(x: F64, y: F64) -> Vec2 { vec2(F32(x), F32(y)) }

fn place_at(x: F64, y: F64) -> Vec2 { lens.camera.place_under(pixel_at(x, y)) }
