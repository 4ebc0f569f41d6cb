import shading { vec2 }
import ../helpers/towns { grown, penden }

type Move = wait | found | paint

// Penden of 1205, after some more moves.
fn after(moves: [Move]) -> Record {
  var world = grown(penden, 1205)
  for move in moves {
    match move {
      :wait => world.pass_month()
      :found => world.found_market(vec2(1600, 640)) catch _ { continue }
      :paint => world.paint(:hill, vec2(200, 200), vec2(200, 200))
    }
  }

  Record.of(world, world.month)
}

test "a town that has been carried on takes the place of the one that was kept" (
  first: [Move; 3],
  then: [Move; 3],
) {
  set_time_limit(2m)
  later = after(first[..] + then[..])
  expect reconcile(after(first), later) == :replace(later)
}

test "two tabs' work is kept as two towns" {
  expect reconcile(after([:found]), after([:paint])) == :keep_both
  expect reconcile(after([:paint]), after([:wait, :paint])) == :keep_both
}

test "turning the years doesn't undo another tab's work, or its years" {
  expect reconcile(after([:found]), after([:wait, :wait])) == :overtaken
  (ahead, behind) = (after([:wait, :wait]), after([:wait]))
  expect reconcile(ahead, behind) == :replace(Record { ..ahead, shown: behind.shown })
}

test "paint doesn't undo the years that another tab has grown" {
  expect reconcile(after([:wait]), after([:paint])) == :keep_both
  expect reconcile(after([:wait]), after([:paint, :wait, :wait])) == :keep_both
}
