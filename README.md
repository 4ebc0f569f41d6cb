# Town From a Crossroads

This page makes a town map with a believable past, for a game master. You tap a market onto a
landscape, and streets feel their way out from it, snapping to junctions and paying extra for slopes
and bridges. Each block that they close is divided into lots, whose taxes pay for more streets. Eight
centuries pass in four and a half minutes, and each era builds at its own angles, in its own ink: red
lanes inside a wall, gold rings, green stars of avenues, a blue grid and pink crescents.

## Grow your first town

You need Stet, and a browser that has WebGPU. Start the page's server from this folder:

    stet run

1. Visit <http://127.0.0.1:8080/?seed=1>. A fresh visit to a seed always gives the same bare land.
2. Press X. That founds a market in the middle of the window, and the years begin to play.
3. Drag the timeline's slider all the way to the right, to 2000, and wait for the town to get there.
4. Read the panel at the top left. It says that Penham has 5,177 lots, and its ledger ends with a
   treasury of 671,931 crowns. The chronicle below that tells what happened when.
5. Tap a house to see its date, its tax, who lives there and a rumor, or a street to see its price.
6. Drag the slider back, to see the map, the ledger and the chronicle of any earlier year. Then drag
   it to 2000 again.
7. Press D to download `Penham 2000.town`, or S to save a picture of the view. The browser has kept
   the town too, and T lists it in My towns.

There's more that you can do:

- You can drag to move the map, scroll or pinch to zoom, and press `?` to see all the keys.
- **River, Hill and Level** paint the land, before or after the founding. **Undo stroke,** or Ctrl+Z
  (⌘Z on a Mac), takes back the last stroke.
- **Market** founds more markets, which share one treasury and grow into each other.
- **Raze the town** and **New land** start over, and their notices offer Undo for ten seconds.
- **Open a town** reads a file that a friend has saved. Send a friend the file and not the address,
  since an address such as `?seed=7&town=…` gives only bare land in another browser.

The rest of this file gives [the rules that always hold](#rules-that-always-hold),
[what's proved](#whats-proved), [what's only tested](#whats-only-tested),
[the other rules](#the-other-rules), [the limits](#limits) and [a guide to the code](#the-code).

## Rules that always hold

1. The treasury equals the founding purse plus taxes minus construction.
2. Every lot fronts a street, and no two lots overlap.
3. A street that would end just short of another either joins it properly or isn't built. "Just
   short" is within 12 m, so a dead end may be 13 m from another street.
4. In one town, no two streets, bridges, churches, markets or inns share a name. Each is named on the
   day that it's built, and keeps that name for good.
5. A stroke that's taken back at once leaves no trace, and the town grows as if it had never been
   painted. At once means before the town has grown another month or been given a market.
6. Undo stroke takes back only paint, and never a market or a year.
7. A town that's reopened, from the browser or a file, is exactly the town that was kept, and has the
   same future.
8. Only Delete or Raze removes a kept town.
9. When your town isn't being kept, you can see that it isn't.
10. A double click on a button or an entry never paints or founds anything.
11. Once you pause, the town grows no further until you ask it to, by Play, by choosing a later year
    or by founding a market.

## What's proved

The proofs are about steps that finish. Only the Town's checks and `street_name` are also proved never
to panic.

### Every town

Planning is done in floats and isn't proved, but it can only propose things to a `Town`
(site/src/rules/town.stet). That works in whole decimeters, checks each proposal as it runs, and
refuses one that would break a rule. These are proved of every Town:

- **The treasury equals the founding purse plus taxes minus construction,** and is never negative.
  Construction is exactly the price of the streets and walls that stand, and each collection adds
  exactly the lots' taxes.
- **Every lot fronts a street,** and not one that's marked as a bridge. Its front is at least 4 m
  wide and faces that street, and both ends are behind the same curb, by less than 1 m.
- **No two lots overlap,** and no roadway or wall's footing overlaps a lot. Each is convex and has
  an inside. They may touch, but share no ground, however thin a sliver.
- **No street ends just short of another.** A street is made of straight stretches, and the end of
  one is either an end of the other, or at least 12 m from all of it. No two stretches cross, and
  none is built twice.
- **Nothing that stands is moved or pulled down.** A proposal adds just the thing proposed, and one
  that's refused changes nothing. Razing starts a new Town.

A Town refuses a street, a lot or a wall only if it fails those checks, or can't be paid for without
touching the money that it's told to reserve. That the checks miss no near end, crossing, overlap or
bad front is proved in site/src/rules/lemmas.

A roadway is the square-ended rectangle of its street's line and width, with each corner less than
10 cm out, both along and across. The corners come from floats, so that's checked on every call of
`Street.along`, and what's proved is that there's no Street without it.

### Every world

These are proved of every `World` (site/src/grow/world.stet), whatever is painted or founded. A town
that's opened is a World too, so they hold of it however its file was edited.

- **The ledger of any month agrees with the dates on the map.** Its construction is the price of the
  streets and walls that had been built by then, and its taxes are each lot's tax, once for each new
  year since it was laid out. That month's count of lots is right too, and no lot is older than its
  street.
- **No lot overlaps a market square,** finished or not, or the footing of a wall that's planned.
- **Nothing but a market square is still pegged out 40 years after its pegging.** A street or a
  bridge that isn't finished by then is given up. It can't gain time by changing its date, or by
  passing for a square.
- **A market square is never given up for want of money.** Each new market gets one pegged out. It
  stays so until it's built, unless the ground, a street or a lot rules out its next stretch at any
  price. Building one stretch leaves the rest pegged out. That nothing else drops them later in that
  same month is only tested.
- **Every street, bridge, church, market and inn has a name, and no two share one.** Two stretches
  have the same name just when they're of one road and one era, and neither is a bridge.
- **A name, once given, never changes.** Razing starts a new World.

Those proofs stop at the sums and names that a World gives out. That the page shows the right ones is
only tested. That a name has no digit and is at most 32 characters is checked on every call of
`Name.of`, and the register (site/src/rules/register.stet) holds nothing else.

### Strokes

These are proved in site/src/grow/strokes.stet and undoing.stet:

- **Painting and undoing change only the land and the journal,** which is the list of what you've
  done. So no market, month, street, lot, name or plan is taken back. That the journal itself has no
  effect on how the town grows is only tested.
- **An undo gives back exactly the land as it was before that stroke.** That's proved for the stroke
  that you've just painted. That the earlier ones are remembered, each with its own land and in the
  right order, is only tested.
- **An undo that's refused changes nothing.**
- **Paint can be taken back until the town has grown another month or been given a market,** however
  near the town it is. While the years run, that's only an instant. Noting when each stroke began is
  only tested. So are which later undos are allowed, and that they do no harm.

### Kept towns

These are proved in site/src/keep:

- **A kept town is only written over by a version that has all of it:** the same seed, all its paint,
  markets and undos, and at least its latest year. That this version also leaves the years already
  grown as they were is only tested. An entry that can't be read is never written over.
- **When two tabs' versions differ, neither one's paint or markets are dropped.** Either one version
  has them all, or the two are to be kept as separate entries. Only turning the years makes no new
  entry.
- **Removing a town never erases paint or a market that this tab hasn't seen,** unless the entry
  can't be read. It does erase any later years that another tab has grown.

Those three are proved of what a tab decides, given what it has just read from storage. The rest is
only tested: the reading and writing themselves, making the separate entry, that tabs take turns, and
that only Delete, Raze and Raze's Undo ask for a removal, each of the version that this tab has seen.

That a reopened town has the seed, journal, month, count of lots and fingerprint that were kept is
checked on every opening. The fingerprint is 32 bits, and covers the land, streets, lots, walls,
pegged routes, names and treasury.

### Pausing

It's proved in site/src/page/playhead.stet that **pausing leaves no month waiting to be grown, and
passing time doesn't move a paused timeline.** That the page grows only the months that are waiting is
only tested. So are the year that Pause stops in, the speeds, and what the button offers.

## What's only tested

Tests check the following, and no proof does.

- **Growth.** Towns grow at all, blocks are found and well filled, and streets snap to junctions.
  Slopes and bridges have their prices, a stretch over water is marked as a bridge, and each era has
  its angles. The advice to raze comes when it should.
- **The Town's checks aren't too strict.** Shapes that only touch are apart, a good front is accepted,
  and any line of 12 m on the map gets a roadway.
- **Pegged routes.** A town reserves a pegged bridge's price, and builds it if its taxes can pay for
  it in time and nothing's in the way. A route that's given up loses its dotted line, isn't pegged out
  afresh, and holds up no other. What was built of it stays, and the rest costs nothing. A square that
  has had to wait is finished once there's money.
- **Walls.** A wall's footing covers the wall, so the wall itself keeps off the lots. No wall starts
  or ends in water.
- **Paint.** Lots stay dry and no street's height changes, whatever is painted, and leveled ground
  knows how far it is from water.
- **Undo stroke.** It's refused if it would flood the town or change a street's height or water, and
  allowed where the town has kept away. A stroke begins and ends where it should, twenty are
  remembered, and an undone one stays undone in a kept or a razed town.
- **Names.** They don't run out, in a town with more places than the map could hold, and an era's first
  streets are named in its words. The cards, the addresses and the chronicle agree on each, and turning
  the years and Undo change none. The same steps give the same names, and a seed's first market has
  the name that it should. The counts of inns and of the chronicle's households are right.
- **Opening.** A journal grows the very same World again, field for field, after any paint, markets or
  razing, and so has the same future. A damaged file is refused, and an edited journal gives a sound
  town or none.
- **Keeping.** Reloading, My towns, files, two tabs and full storage work as the rules below say.
  Starting over can be undone, and the browser asks just when work would be lost.
- **Input.** A double click on a button leaves the map alone, and a pinch or a resting pointer paints
  nothing. Those tests use Chromium's mouse and touch, and no pen.
- **The panels.** They and their buttons fit, on a touch screen in sixteen sizes from 360 to 1,280
  pixels wide, and a warning about keeping stays in sight. The ledger on show is that of the year on
  show.
- **The picture.** The tests run the shaders on a software GPU, and look for the land, woods, fields,
  streets, bridges, walls, yards, houses, churches, stalls, carts and boats.

In case a claim is worded wrongly, site/src/helpers/measures.tests also measures whole towns with none
of the rules' checks. Those include towns on drawn land that are painted and tapped in every era, up
to 2000.

Forbidden storage and the speed of opening were only tried by hand, and how real the names sound was
only judged by reading them. Nothing has been run on a real GPU, or in a browser other than Chromium.

## The other rules

### How a town grows

- Enclosed ground of over 9,000 m² is left open, so that cross streets can cut it up. It's divided
  once none has for thirty years. Each street that cuts it starts those years again, for any part
  that's still too large.
- No lot fronts a bridge, even where it's over dry ground.
- The ground is sounded every three meters or so. Water that's narrower than that needs no bridge,
  so a plain street may cross it, at the plain price.
- A slope of 1 in 12 doubles a street's price, a bridge costs six times as much, and nothing climbs
  more than 1 in 5. A slope is measured between a stretch's ends, so part of it may be steeper. The
  highways that leave a market's corners cost a third as much as other streets.
- Wages rise as the town grows, but a lot's tax never changes. Churches pay none.
- Every sixtieth lot is an inn, unless it's a church, so a town of 5,000 lots has about 83.
- A town saves up for a bridge that's pegged out, one bridge at a time. Streets, new market squares
  and the wall only spend what that bridge doesn't need at the day's prices, so they may wait.
  Nothing waits for a bridge that the taxes couldn't pay for before its 40 years are up.
- A route that's given up isn't tried again.
- Streets and walls are drawn with round ends, which may lie under lots. Only their square-ended
  ground is kept clear. A street that goes through a tower passes for a gate.
- On an islet or a hillside, or if several markets at the very start spend the purse, a town may close
  no block, and it gets no more money. The page suggests razing it once it's forty years old, if it has
  no lots and no enclosed ground that's waiting to be divided. It suggests flatter, wider ground to a
  town with one market, and otherwise starting with one. Such a town may still recover, even centuries
  later. The advice goes by the latest year that the town has reached, and not the one on show.

### Names

- A place's card, the addresses on other cards and the chronicle all agree on its name. The same seed
  and steps give the same names, and the first market's, which is the town's, comes from the seed
  alone. Householders may share a surname and a trade.
- A street is the stretches of one road that were built in one era. They share a name, on both sides
  of a bridge too. Each bridge, which is one stretch over water, has its own.
- Streets and bridges are named in their era's words, as in Goose Lane. When those run short they're
  named for a family, and then for a person, as in Talbot Lane and Maud Talbot Lane. A church then
  takes a second saint, a market a family's name, and an inn a longer sign.
- Nothing such as Little, Old, North or "by the Wall" is added to tell two places apart, since the
  map might show it to be false. No name has a digit or a serial letter, or is over 32 characters,
  not counting ", an inn".

### Time

- The story ends in 2000, and the last year for a new market is 1987.
- Looking back undoes nothing, so a new market is always founded in the latest year that the town has
  reached. Founding one sets the years playing, even in a paused town.
- Pause stops in the year on show, and Play goes on from there. A lower speed applies at once. The
  button offers Pause until 2000 is on show, and a device that can't keep up just plays slower.
- Choosing a year runs to that year and stops, and the button offers Play meanwhile. If that's
  pressed, the years play on once they get there, and Pause or a lower speed ends the run early.

### Pressing and painting

- The map ignores a press within half a second and ten pixels of one on a button, by mouse, pen or
  finger. Any other press works at once, so two quick taps on the map are two taps.
- A founded town that's opened, or that Undo brings back, has Look in hand.
- A brush narrows as it nears the town, and a stroke that's too near to change anything isn't paint.
  A pen, finger or mouse that stays in one place paints nothing more.
- Paint shows in every year, and a stroke that's taken back shows in none. While you look back,
  brushes and markets still keep clear of streets that aren't on show yet.

### Undo stroke

- A stroke is all that River, Hill or Level paints from a press to its release. A tap is one, and so
  is a press of X, however long it's held. One that changed no ground doesn't count, but see Limits.
- Its ground is put back as it was, and earlier strokes stay, even where they cross it. Pressing again
  takes back the one before, for the last twenty. There's no redo.
- Only strokes painted since this map came to the table count. So a reload, opening a town, New land,
  Raze and their Undo all start afresh.
- It works with any tool in hand, before or after the founding, and while the years run. It changes
  neither the year on show, the view nor the tool. In the middle of a drag, it takes back what's been
  painted so far, and the rest is a new stroke.
- A street that turned away from a painted river keeps its course, since the years that passed while
  the stroke was there aren't grown again.
- A stroke can't be taken back once that would change the height of a street or the water beside or
  under it, or bring water within 5 m of a lot, a market square or a wall. What's only pegged out or
  planned counts too, even while you look back. The strokes before it then stay as well. Beside a
  running town, that can happen within seconds.
- When there's no stroke that it can take back, or a town is opening, the button is dimmed, and the
  key says why.
- Taking a stroke back is kept as paint is, so the stroke doesn't return with a reload, a file or a
  Raze. In the rules below, it counts as painting.

### Keeping towns

- Any map that has been painted or founded is kept in the browser within two seconds of each change,
  and while the years run. The address names the tab's entry, so a reload brings back that tab's town.
  A plain visit brings back the one that was last on the table. Choosing another, New land and a
  `?seed=` link leave it in My towns.
- A town comes back paused, at the year that was on show, and remembers the latest that it reached.
  Meanwhile the page says that it's opening, time and the tools wait, and you can cancel it.
- My towns gives each town's name, its latest year and its lots then, with the one last on the table
  first. Painted land with no market is "Unsettled land", and stays listed even if all its strokes are
  undone.
- Delete and Raze can be undone for ten seconds, but dismissing their notice removes the town at once.
  If the page is closed before either, the town is still kept. Deleting the town on the table leaves
  its seed's bare land. Raze leaves its paint, as Unsettled land, which Undo takes away again unless it
  has been worked on.
- Save the town names its file for the town and the year on show. Opening a file always adds a new
  entry.
- A file or a kept town is refused if it's damaged, isn't a town, is from a version that grows towns
  differently, or can't be brought back exactly. So is a file of over 32 MB, which is a million and a
  half dabs of a brush. Nothing changes then, and a kept town stays in the list until it's deleted. No
  file hangs the page, or opens as a town that breaks a rule here.
- If storage is full or forbidden, the page says that the town isn't being kept. It drops no other
  town, and Save the town still works. Until the page is closed, such a town stays in the list, marked
  "Not being kept", and is stored if room is made.
- Each warning about keeping heads the ledger's panel for as long as it's true. In any window that the
  panels fit, it's whole without scrolling and covers no button, and notices and dialogs keep below it.
- The browser asks before leaving only when something would be lost. The last second's years don't
  count, since they grow again just the same.

### Two tabs

- If two tabs both paint or found in one town, or one does so in an older year than the other has
  reached, both versions are kept, as separate entries.
- Only turning the years makes no new entry, and never loses what the other tab did. A tab that has
  only turned the years of an outdated version says that the town has been changed. Those years aren't
  kept, and it doesn't ask before leaving.
- Delete and Raze never remove paint or a market that another tab has added and this one hasn't seen.
  They do remove the years that it has grown since, with no warning, so take care in a forgotten tab.
- A tab whose town has been removed says so, and keeps it again if you paint or found there, but not
  for turning the years.

## Limits

- Every panel and button fits a window of 360 by 560 pixels or more, or 544 by 320 on its side. One
  that's over 992 wide needs to be 400 high. No panel covers another, though a passing notice may. In a
  smaller window, panels may overlap, and the timeline may be off the bottom, out of reach.
- A double click just outside a dialog closes it and then uses the tool.
- A double click on Delete can delete two towns. Each has its own Undo.
- Opening a town needs the connection to the page's server. Without it, a sound town or file gives
  "That town couldn't be read", so don't delete it for that.
- A Level tap just outside the map can count as a stroke, though it changes no ground.
- If you take New land, reopen the town from My towns, change it and then press that Undo, the older
  version comes back, and the page blames another tab. The newer one is safe in My towns.
- New land says "The town is in My towns" even if another tab has removed it, and its Undo keeps that
  town again.
- A picture that's saved with the S key has the pointer's ring in it.

## The code

A change has to pass these two commands. The second needs Chromium, and takes over twenty minutes, so
while you work, run one file's tests, as in `stet test site/src/keep/record.tests`.

    stet prove --thorough
    stet test --thorough --scripts

The code is all in site/src.

| Folder | What it does |
|-|-|
| rules | It holds the town, its treasury, its register of names and exact geometry, with their proofs. |
| land | It holds the heights and the water. |
| plan | It surveys routes, finds blocks and cuts lots. |
| grow | It runs the town month by month. Start with world.stet. |
| story | It makes up names, the chronicle and the rumors. |
| keep | It turns a town into a file, and uses the browser's storage. Start with record.stet. |
| draw | It has the shaders. Start with painter.stet. |
| page | It has the camera, the tools and the panels, and decides when a town is kept or opened. Start with session.stet. |
| helpers | It has what the tests share. Start with towns.tests to grow a town, and tabs.tests to open the page. |

Tests sit beside the code that they test. Those in page/layout.tests, starting_over.tests and
undo_stroke.tests each cover a subject that spans several files.

Some code repeats other code in order to check it: the spec functions, the numbers that are written
out in claims, the measures in helpers/measures.tests, and the tests' plain models. Keep those apart
from what they check.

What's kept of a town is the seed and a journal of each dab, market and undo, with a fingerprint of the
result. Opening grows the town again in a worker, by the same steps as a person would take. So
**whoever changes how towns grow, or what their cards say, must raise `growth_version`** in
site/src/keep/record.stet, and older towns are then refused. A test that pins one town's fingerprint
in 2000 is a reminder, but it doesn't cover the cards.

The page uses Stet's look, icons, toasts, tooltips, shortcuts, uploads' file button and extra/gestures.
It uses Stet's dialog through `Modal`, in page/modal.stet, which keeps a double click off the map. It
leaves out extra/zoomable, which scales a finished picture, since the map is drawn afresh at each zoom
and a drag may be a brush stroke. It leaves out extra/data_table, since the ledger is one sum, and My
towns is a list of buttons in a fixed order, with nothing to sort or filter. It leaves out
`storage.records`, where the later of two tabs' saves wins.
