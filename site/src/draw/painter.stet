// Keeps what the GPU needs between frames, and draws the map's layers in order. All of it can be
// made again, so nothing is lost if the browser takes the GPU away.
import browser
import gpu
import graphics { Frame, Texture }
import ../land/land { Land }
import ./ground
import ./sheet { Sheet, paper }
import ./trees { Tree }

pub type Painter { terrain: Texture, land_version: Int? = none, woods: gpu.Buffer<Tree> }

pub fn Painter.new() -> Painter {
  Painter {
    terrain: graphics.create_writable_texture(land.columns, land.rows),
    woods: trees.plant_woods(),
  }
}

pub fn Painter.draw(edit self, canvas: HTMLCanvasElement, sheet: Sheet, country: Land) {
  if @land_version != country.version {
    ground.survey(country, @terrain)
    @land_version = country.version
  }

  Frame.new(canvas).render_to_screen(paper, (edit pass) => {
    pass.camera = sheet.view
    ground.draw(edit pass, sheet, @terrain)
    trees.draw_woods(edit pass, sheet, @woods, @terrain)
  })
}
