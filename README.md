# Town From a Crossroads

A town map with a past, for a game master. Tap a market onto a landscape, and streets feel their way
out from it, snapping to junctions and paying extra for slopes and bridges. Each block that they
close is divided into lots, whose taxes pay for more streets. Eight centuries pass in four and a half
minutes, and each era builds at its own angles, in its own ink: red lanes inside a wall, gold rings,
green stars of avenues, a blue grid and pink crescents.

    stet run    # serves it at http://127.0.0.1:8080, for a browser that has WebGPU
    stet prove --thorough && stet test --thorough --scripts

## What you can do

- **Paint** rivers and hills, or level them. A brush narrows as it nears the town.
- **Found** a market, and more of them later. They share one treasury, and grow into each other.
- **Turn the years** forward or back, to see the map, the ledger and the chronicle of any year.
- **Tap a house** for its date, its tax, who lives there and a rumor, or a street for its price.
- **Save a picture** of the view. Nothing else is kept after a reload, but `?seed=7` always gives
  the same land.

Drag to move the map, scroll or pinch to zoom, and press `?` for the keys.

## The rules, and what's proved

Planning is done in floats and isn't proved, but it can only propose things to a `Town`
(site/src/rules/town.stet). That works in whole decimeters, checks each proposal, and refuses one
that would break a rule. These are proved of every Town:

- **The treasury equals the founding purse plus taxes minus construction,** and is never negative.
  Construction is exactly the price of the streets and walls that stand, and each collection adds
  exactly the lots' taxes.
- **Every lot fronts a street.** Its front is at least 4 m wide, and both ends are within 1 m of
  that street's curb.
- **No two lots overlap,** and no roadway or wall overlaps a lot. They may touch, but no point of
  the decimeter grid is inside both.
- **No street ends just short of another.** A street is made of straight stretches, and the end of
  one is either an end of the other, or at least 12 m from all of it. No two stretches cross.

A street or a lot is refused only if it fails those checks, or if the street can't be paid for
without touching what's saved for a bridge. The checks for nearness, crossing and overlap have their
own proofs, in site/src/rules/lemmas.

One more rule is proved of every `World` (site/src/grow/world.stet), whatever is painted or founded:

- **Nothing but a market square is still pegged out 40 years after its pegging.** A street or a
  bridge that isn't finished by then is given up. The proof goes by each route's own record of when
  it was pegged and whether it's a square. That those records are right is only tested.

## What's only tested

- That towns grow at all, that blocks are found and well filled, and that streets snap to junctions.
- The prices of slopes and bridges, that taxes are collected once a year, and each era's angles.
- That a town builds a pegged bridge if its taxes can pay for it in time and nothing's in the way.
- That a route that's given up loses its dotted line, isn't pegged out afresh, and holds up no
  other. What was built of it stays, and the rest costs nothing.
- That a market square is never given up for want of money.
- That a roadway's outline matches its street's line and width.
- That lots stay dry, whatever is painted.
- The picture and the panels. The tests in site/src/app.tests run the shaders on a software GPU, and
  look for the land, woods, fields, streets, bridges, walls, yards, houses, churches, stalls, carts
  and boats. It hasn't been run on a real GPU.

## Choices where the brief is silent

- Enclosed ground of over 9,000 m² is left open for up to thirty years, so that cross streets can
  cut it up before it's divided. The market square is never divided.
- A slope of 1 in 12 doubles a street's price, a bridge costs six times as much, and nothing climbs
  more than 1 in 5. Wages rise as the town grows, but a lot's tax never changes. Churches pay none.
- A town saves up for a bridge that's pegged out, one bridge at a time. Streets, new market squares
  and the wall only spend what that bridge doesn't need at the day's prices, so they may wait.
  They go ahead if the taxes couldn't pay for it before its 40 years are up.
- On an islet or a hillside, a town may never close a block. The page says so, and gives it no more
  money.
- The story ends in 2000. Looking back doesn't undo anything, so a new market is always founded in
  the latest year that the town has reached.

## The code

It's all in site/src.

| Folder | What it does |
|-|-|
| rules | The town, its treasury and exact geometry, with their proofs |
| land | Heights and water |
| plan | Surveys routes, finds blocks and cuts lots |
| grow | Runs the town month by month. Start with world.stet |
| story | Names, the chronicle and the rumors |
| draw | The shaders. Start with painter.stet |
| page | The camera, the tools and the panels |

The page uses Stet's look, icons, dialog, toasts, tooltips, shortcuts and extra/gestures. It leaves
out extra/zoomable, which scales a finished picture, since the map is drawn afresh at each zoom and
a drag may be a brush stroke. It leaves out extra/data_table, since the ledger is one sum, with
nothing to sort or filter.
