// Keeps what the GPU needs between frames, and draws the map's layers in order. All of it can be
// made again, so nothing is lost if the browser takes the GPU away.
import browser
import gpu
import graphics { Frame, Texture }
import shading { Vec2 }
import ../grow/world { World }
import ../land/land
import ./ground
import ./layer { Layer }
import ./lots { LotMark }
import ./pointer { Ring }
import ./settled
import ./sheet { Sheet, paper }
import ./squares { SquareMark }
import ./streets { StreetMark }
import ./traffic
import ./trees { Tree }
import ./walls { WallMark }

// The land only changes when the journal grows, so `deeds_surveyed` tells when `terrain` is stale.
pub type Painter {
  terrain: Texture,
  deeds_surveyed: Size? = none,
  woods: gpu.Buffer<Tree>,
  moorings: gpu.Buffer<Vec2>,
  streets: Layer<StreetMark> = Layer(),
  lots: Layer<LotMark> = Layer(),
  squares: Layer<SquareMark> = Layer(),
  walls: Layer<WallMark> = Layer(),
}

pub fn Painter.new() -> Painter {
  Painter {
    terrain: graphics.create_writable_texture(land.columns, land.rows),
    woods: trees.plant_woods(),
    moorings: traffic.scatter_moorings(),
  }
}

pub fn Painter.draw(edit self, canvas: HTMLCanvasElement, sheet: Sheet, world: World, ring: Ring?) {
  @catch_up(world)
  var frame = Frame.new(canvas)
  settlement = settled.render(edit frame, sheet, @streets)
  frame.render_to_screen(paper, (edit pass) => {
    pass.camera = sheet.view
    ground.draw(edit pass, sheet, @terrain, settlement)
    traffic.draw_boats(edit pass, sheet, @moorings, @terrain, settlement)
    trees.draw_woods(edit pass, sheet, @woods, @terrain, settlement)
    if sheet.month >= F32(world.month) {
      routes = world.crews.flat_map(crew => crew.route.stretches)
      streets.draw_pegged(edit pass, sheet, routes, world.era())
    }

    walls.draw(edit pass, sheet, @walls)
    streets.draw(edit pass, sheet, @streets)
    squares.draw(edit pass, sheet, @squares)
    traffic.draw_carts(edit pass, sheet, @streets)
    lots.draw(edit pass, sheet, @lots)
    if ring is some(marked) { pointer.draw(edit pass, sheet, marked) }
  })
}

// Sends the GPU whatever has changed since the last frame.
fn Painter.catch_up(edit self, world: World) {
  if @deeds_surveyed != world.journal.size() {
    ground.survey(world.country, @terrain)
    @deeds_surveyed = world.journal.size()
  }

  town = world.town
  @streets.grow_to(town.streets.size, k => StreetMark(town.streets[k]))
  @walls.grow_to(town.walls.size, k => WallMark(town.walls[k], k))
  @squares.grow_to(world.markets.size, k => SquareMark(world.markets[k]))
  @lots.grow_to(town.lots.size, k => LotMark(town.lots[k], k))
}
