// The page's camera, which follows the town's growth until someone moves it.
import shading { Vec2 }
import extra/gestures { Motion }
import ./calendar
import ./camera { Camera }
import ./session

pub type Mode = whole_map | following | by_hand

pub var camera = Camera {}
pub var mode = Mode.whole_map

pub fn update(window: Vec2, seconds: F32) {
  @camera.window = window
  match @mode {
    :whole_map => @camera = Camera.filling(window)
    :following => @camera.glide(places_of_interest(), seconds)
    :by_hand => {}
  }
}

fn places_of_interest() -> List<Vec2> {
  squares = session.world.markets.filter(square => square.founded <= calendar.month)
  lots = session.world.town.lots[..session.world.lot_count_in(calendar.month)]
  squares.map(square => square.center()) + lots.map(lot => lot.outline.corners[0].meters())
}

pub fn set_mode(wanted: Mode) { @mode = wanted }

pub fn toggle_following() {
  @mode = if @mode == :following { :by_hand } else { :following }
}

pub fn move(motion: Motion) {
  @camera.follow(motion)
  @mode = :by_hand
}
