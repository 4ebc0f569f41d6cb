import codec
import shading { vec2 }
import ../helpers/measures { expect_sound }
import ../helpers/reading { names_in }
import ../helpers/towns { bare, grow_to, grown, kept_penden, penden, usual_site }
import ../land/landscape
import ../story/chronicle

fn through_a_file(world: World) -> World {
  Record.from_file(Record.of(world, world.month).to_file()).reopen()
}

fn figures(world: World) -> (Int, Int) { (world.town.lots.size, world.town.treasury.balance) }

fn tells(world: World, year: Int, text: Str) -> Bool {
  chronicle.of(world).any(entry => era.year_of(entry.month) == year and entry.text == text)
}

test "Penden comes back in 1600, and has its old future, or Osterbury's" {
  set_time_limit(5m)
  var world = kept_penden(1600).reopen()
  expect figures(world) == (2175, 5834)
  expect tells(world, 1417, "St Mary's is founded on Leek Alley.")

  var other = copy world
  grow_to(edit world, 2000)
  expect figures(world) == (5122, 582_527)

  other.found_market(vec2(1600, 640))
  other = through_a_file(other)
  expect tells(other, 1600, "A market is chartered at Osterbury.")
  grow_to(edit other, 2000)
  expect figures(other) == (5386, 693_737)
}

test "a town that's saving up for a bridge still builds it" {
  set_time_limit(5m)
  saved = kept_penden(1670)
  expect saved.file_name() == "Penden 1670.town"
  var world = Record.from_file(saved.to_file()).reopen()
  expect figures(world) == (2555, 91_807) and world.crews.any(crew => crew.route.has_bridge)
  grow_to(edit world, 2000)
  expect tells(world, 1676, "Triumph Bridge opens, for 164,857 crowns.")
  expect figures(world) == (5122, 582_527)
}

// Penden in 2000, after five steps. `between_steps` gives the world to carry on with.
fn meddled_with(between_steps: fn(World) -> World) -> World {
  var world = bare(penden)
  world.paint(:river, vec2(700, 300), vec2(900, 330))
  world.paint(:hill, vec2(1250, 500), vec2(1250, 500))
  world = between_steps(world)

  world.found_market(usual_site)
  world = between_steps(world)

  grow_to(edit world, 1300)
  world.paint(:level, vec2(1400, 300), vec2(1500, 380))
  world = between_steps(world)

  grow_to(edit world, 1400)
  world.found_market(vec2(1600, 640))
  world = between_steps(world)

  grow_to(edit world, 1500)
  world.paint(:river, vec2(1200, 200), vec2(1300, 900))
  world = between_steps(world)

  grow_to(edit world, 2000)
  world
}

test "a town that's reopened after every step ends up as one that never was" {
  set_time_limit(5m)
  (world, twin) = (meddled_with(kept => through_a_file(kept)), meddled_with(same => same))
  expect world.country == twin.country and world.town == twin.town
  expect names_in(world) == names_in(twin)
  for month in 0..=last_month { expect world.treasury_in(month) == twin.treasury_in(month) }
}

// If this fails, towns grow differently than they did. Raise growth_version, and then mend this.
test "this version grows the towns that it always has" {
  set_time_limit(5m)
  expect (growth_version, meddled_with(same => same).fingerprint()) == (1, 2_497_782_536)
}

test "a file that was saved by the first version still opens" {
  file = codec.from_base64(
    "VG93biBGcm9tIGEgQ3Jvc3Nyb2FkcwqIji8FQT+JtI//nunsQvr3/gEBGWgBGWgBgbW1VQAAAAAAAACARM3MCkQAAAAAAAAAAAcYmBtv+uFokOUgUg=="
  ) else panic("that isn't base64")
  expect Record.of(Record.from_file(file).reopen(), 30 * 12) == kept_penden(1230)
}

test "a file with paint from before strokes could be undone still opens" {
  file = codec.from_base64(
    "VG93biBGcm9tIGEgQ3Jvc3Nyb2FkcwqIji8FQT+JtI//nunsQvr3/gEBGHgYeIG1tVhUAQAAAAAAALREAABIRAAAEEEAAABFAAAAAAAAAIBEzcwKRAAAAAAAAAAAAngAAAAAANxEAACCRAAAEEHGkC1EA3gAAAAAQLpEAABIRAAAEEHMD7pDBxg3G90fpEKk7jvg"
  ) else panic("that isn't base64")
  world = Record.from_file(file).reopen()
  expect world.month == 10 * 12 and world.country != landscape.generate(7)
}

// ## Refusals

test "a file that's cut short, or has any byte changed, is refused" {
  file = kept_penden(1210).to_file()
  for k in 0..file.size {
    refusal: Refusal = if k < signature.size { :not_a_town } else { :damaged }
    var changed = copy file
    changed[k] ^= 1
    for spoiled in [file[..k], changed[..]] {
      _ = Record.from_file(spoiled) catch e {
        expect e == refusal
        continue
      }

      panic("it was read")
    }
  }
}

test "a record that doesn't match the town that it grows is refused" {
  saved = kept_penden(1230)
  expect Record { ..saved, growth: 2 }.reopen() fails Refusal.other_version
  forged = each(
    Record { ..saved, seed: 1 },
    Record { ..saved, reached: saved.reached + 12 },
    Record { ..saved, lots: 9000 },
    Record { ..saved, is_founded: false },
    Record { ..saved, fingerprint: 0 },
    Record { ..saved, journal: Journal {} },
  )
  expect forged.reopen() fails Refusal.inexact
}

test "bare land isn't a town" {
  expect Record.of(bare(penden), 0).reopen() fails Refusal.not_a_town
}

// A forger can mend the checksum and the fingerprint, so this goes around both.
test "however a journal is edited, it's refused or gives a sound town" (edits: [(u8, u8); 2]) {
  set_time_limit(10m)
  var world = grown(penden, 1210)
  world.paint(:river, vec2(1024, 380), vec2(1030, 380))
  world.paint(:hill, vec2(1200, 555), vec2(1200, 555))
  world.found_market(vec2(1600, 640))
  mark = world.mark()
  world.paint(:level, vec2(200, 200), vec2(200, 200))
  expect world.take_back(mark)

  var forged = copy world.journal
  for (at, byte) in edits { forged.bytes[Int(at) * 37 % forged.bytes.size] ^= byte }
  if World.regrown(7, forged, 40 * 12) is some(twin) { expect_sound(twin) }
}
