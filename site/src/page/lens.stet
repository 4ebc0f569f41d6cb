// The page's camera.
import shading { Vec2 }
import extra/gestures { Motion }
import ./camera { Camera }

pub var camera = Camera {}
var has_moved = false

// Until someone moves the map, it fills the window.
pub fn resize(window: Vec2) {
  @camera = if @has_moved { Camera { ..@camera, window } } else { Camera.filling(window) }
}

pub fn move(motion: Motion) {
  @camera.follow(motion)
  @has_moved = true
}
