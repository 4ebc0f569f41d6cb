// The strokes that a person has painted on one world, so that they can be taken back in turn.
import shading { Vec2 }
import ./world { Brush, Mark, World, differ_only_in_paint, most_marks }

pub table Refusal | reason: Str {
  no_stroke       | "There's no stroke to take back."
  built_on        | "That stroke can't be taken back, since the town has spread onto its ground."
}

// `is_open` is whether more paint would belong to the last of them.
pub type Strokes { marks: List<Mark> = [], is_open: Bool = false }
  claim @marks.size <= most_marks

pub fn Strokes.new() -> Strokes { Strokes {} }

// Whatever is painted next is a new stroke.
pub fn Strokes.begin(edit self) { @is_open = false }

// A stroke only counts from when it first changes the ground.
pub fn Strokes.paint(edit self, edit world: World, brush: Brush, from: Vec2, to: Vec2) {
  claim differ_only_in_paint(world, old world)
  claim if old @is_open or world.country == (old world).country {
    identical(self, old self)
  } else {
    @is_open and @marks.last() is some(last) and identical(last.country, (old world).country)
  }

  if @is_open { return world.paint(brush, from, to) }

  mark = world.mark()
  world.paint(brush, from, to)
  if world.country == mark.country { return }

  if @marks.size == most_marks { @marks.remove(0) }
  @marks.push(mark)
  @is_open = true
}

pub fn Strokes.can_undo(self, world: World) -> Bool {
  @marks.last() is some(mark) and world.can_take_back(mark)
}

pub fn Strokes.undo(edit self, edit world: World) {
  claim differ_only_in_paint(world, old world)
  claim succeeds == (old self).can_undo(old world)
  claim if fails { identical(self, old self) and identical(world, old world) }
  claim if succeeds {
    (old @marks).last() is some(last)
      and identical(world.country, last.country)
      and identical(@marks, (old @marks)[..old @marks.size - 1])
  }

  mark = @marks.last() else fail Refusal.no_stroke
  if not world.take_back(mark) { fail Refusal.built_on }
  _ = @marks.pop()
  @is_open = false
}
