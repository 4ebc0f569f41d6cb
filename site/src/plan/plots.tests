import shading { vec2 }
import ../helpers/shapes { town_with_lanes }

fn divided(corners: [(F32, F32)], country: Land = Land.flat(), month: Month = 0) -> Town {
  var town = town_with_lanes(corners + corners[..1]), rng = random.new(1)
  divide(edit town, country, block.just_closed(town)[0], month, edit rng)
  town
}

fn area_in_lots(town: Town) -> F32 { town.lots.sum(lot => plane.area(lot.outline.meters())) }

const oblong: List<(F32, F32)> = [(100, 100), (200, 100), (200, 140), (100, 140)]

test "lots take up nearly all of a block, and none of the ground outside it" {
  town = divided(oblong)
  expect area_in_lots(town) > 0.85 * 95 * 35
  expect town.lots.all(lot => lot.outline.meters().all(at => 102 < at.x < 198 and 102 < at.y < 138))
}

test "a block with sharp corners is mostly filled too" {
  expect area_in_lots(divided([(100, 100), (170, 100), (135, 160)])) > 1150
}

test "garden lots are wider than the first ones, and pay more" {
  (early, late) = (divided(oblong), divided(oblong, month: 750 * 12))
  expect early.lots.size > 2 * late.lots.size > 0
  expect late.yearly_taxes() > early.yearly_taxes() >= early.lots.size
}

test "no lot reaches into a pond in the middle of its block" {
  var country = Land.flat()
  country.dig_river(vec2(140, 120), vec2(160, 120), 6)
  town = divided(oblong, country)
  expect town.lots.size > 15
  expect town.lots.all(lot => lot.outline.meters().all(at => country.ground(at).shore > 4))
}
