// Has the page draw its map, and reads the colors.
import shading { Vec2 }
import test_tabs { BrowserTab, TestColor, css, wait }
import ./tabs { pixel_of }

// This has the map's shape, as the usual window does, and is quicker to draw.
pub const small_window = (1024, 640)

// The pointer is moved aside first, or its ring would be in the picture.
pub fn draw_frame(tab: BrowserTab) {
  tab.hover("Market")
  tab.set_gpu_drawing(true)
  wait(250ms)
  tab.set_gpu_drawing(false)
}

pub fn color_at(tab: BrowserTab, place: Vec2) -> TestColor {
  pixel = pixel_of(tab, place)
  tab.color_at(css("canvas"), pixel.x, pixel.y)
}

pub fn is_water(color: TestColor) -> Bool { color.b > color.r + 30 and color.g > color.r + 30 }

pub fn is_paving(color: TestColor) -> Bool { color.r > 240 and color.b > 200 }

pub fn is_red_roof(color: TestColor) -> Bool { color.r > 140 and color.r > color.g + 50 }

pub fn is_leaf(color: TestColor) -> Bool {
  color.r < 180 and color.g > color.r and color.g > color.b + 20
}

pub fn is_crop(color: TestColor) -> Bool { color.r > 185 and color.g > 190 and color.b < 152 }
