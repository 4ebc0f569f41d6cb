// A small picture of how far the town's hand reaches, which the fields and the woods read.
import graphics { Frame, Texture }
import shading { Camera2d, Vec2, rgba, transparent }
import ../land/land
import ./layer { Layer }
import ./sheet { Sheet }
import ./streets { StreetMark }

// These are in meters from a street. Farms take sixty years to spread that far.
const farm_reach: F32 = 190
const clearing_reach: F32 = 60

// Each is how many meters a place is inside that reach, or 0 if it's outside.
pub data Settled { farmed: F32, cleared: F32 }

pub fn render(edit frame: Frame, sheet: Sheet, streets: Layer<StreetMark>) -> Texture {
  frame.render_to_texture(land.columns, land.rows, transparent, (edit pass) => {
    pass.camera = Camera2d { top_left: Vec2.zero(), size: land.size }
    for batch in streets.batches {
      pass.draw_quads(
        batch,
        :max,
        street => street.quad(sheet, farm_reach),
        (pixel, street) => {
          distance = street.distance_to(sheet, pixel.position_2d())
          farmed = farm_reach * sheet.progress(street.built, 60 * 12) - distance
          cleared = clearing_reach * sheet.progress(street.built, 10) - distance
          rgba(farmed, cleared, 0, 1)
        },
      )
    }
  })
}

pub fn at(picture: Texture, place: Vec2) -> Settled {
  here = picture.sample(place / land.size)
  Settled { farmed: here.r, cleared: here.g }
}
