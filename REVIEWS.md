# Reviews

## 8 January 2027, at a676416

I drove the built page in Chromium, on a software GPU: strokes and undos by button and key, double
clicks, Raze, Delete and their Undo, reloads, two tabs, odd seeds and addresses, files that were cut
short, doubled or not towns, a canceled opening, a minute's scribbling with each brush, a slowed
processor, and about thirty window sizes. I also grew 50 towns to 2000 through random paint, undos
and markets, and four more on the page. All kept the rules when measured, and reopened exactly. I
found nothing wrong with the treasury, the lots, the streets or the names. I didn't try another
browser, a real GPU, or full storage.

### Bugs, worst first

All are on `?seed=7` in a window of 1280 by 800, unless one says otherwise. Penden is a market tapped
at (640, 347), and places are in pixels.

1. **A double click on Undo founds a market in the town that it rescues, for good.**
   - Input: pause Penden in 1300, with Look in hand. Click Raze the town, or New land. Double-click
     the notice's Undo, which is at about (1191, 682) after a Raze.
   - Right: Penden as it was, which has 5,122 lots and 582,527 crowns in 2000. Undo is there to give
     the town back, and nobody picked the Market tool.
   - Seen: Penden comes back with Market in hand, and the second click lands on the map. The
     chronicle gains "1300 A market is chartered at Marlminster", and the years run. That's kept over
     the old entry, and nothing takes a market back. In 2000 it has 5,840 lots and 776,780 crowns.
2. **On a slow device, Pause doesn't stop the years at 16×.**
   - Input: found Penden, choose 16×, slow the processor six times in Chromium's developer tools, and
     click Pause as 1700 passes. In a test tab, `set_frame_rate(6)`, 16×, `wait(5s)` and Pause
     do it too.
   - Right: the town stops in the year on show. Years that have grown can't be taken back, so the
     chance to paint or found in that year is lost.
   - Seen: the button turned to Play in 1714, and the town grew for some twenty seconds more, to 1944.
     The test tab was paused in 1344, and went on to 1440. At full speed it stops at once.
3. **In a small window, the timeline is off the bottom, and the page can't be scrolled to it.**
   - Input: Penden in 1300, on a touch screen of 533 by 320 or 480 by 320, as on a small phone on its
     side. At 540 by 360, 360 by 400 and 390 by 420, it's partly off.
   - Right: README.md and the ticket say that every button fits a window that's 360 pixels wide or more.
   - Seen: the timeline runs from 321 to 437 pixels down. So at a height of 320 there's no Pause, no
     speed and no Year. At 480 by 320 and 540 by 360, a house's card also overlaps both top panels.
4. **A Level tap that changes no ground can count as a stroke.**
   - Input: on bare land, tap Hill at (1100, 650). Zoom all the way out, tap Level at (1192, 160),
     which is on the desk beside the map, and press Ctrl+Z.
   - Right: the hill goes, since "one that changed nothing doesn't count". That tap changes no
     height and no distance to water.
   - Seen: the hill stays until a second Ctrl+Z. Of 128 Level taps 80 m outside the map, 47 counted.
5. **The page blames another tab when there's only one.**
   - Input: pause Penden in 1230, and click New land. Within ten seconds, open Penden from My towns,
     tap Hill at (1100, 650), and click the Undo that New land offered.
   - Right: Penden as it's kept, or at least a true notice.
   - Seen: the older Penden comes to the table, with "Another tab has changed this town." The hill is
     safe in My towns.

### For the owner to decide

These look deliberate, but could hurt someone.

- **A slip can't be undone once the town nears it,** which is README.md's first open question. With
  Penden in 1300, I dragged River through (400, 250), (430, 400) and (400, 550), and pressed Play. Undo
  stroke was dimmed for good nine seconds later, at 1×.
- **Raze in a forgotten tab removes centuries that another tab grew.** One tab had Penden in 1230.
  Another ran it to 2000, and was closed. The first gave no warning, and its Raze left My towns empty.
- **Dismissing the notice of a Raze removes the town at once.** The × is beside Undo, and README.md
  says that there are ten seconds, "whatever else you do".
- **A double click on Delete can delete two towns.** With eleven in the list, the next row moved
  under the pointer. Each had its own Undo, but both notices read "Penden is deleted."

## 8 January 2027, a second look, at 1bd27a9

The code hasn't changed since the review above, so I looked where it didn't. In Chromium, on a
software GPU, I tried full, forbidden and cleared storage, a lost server, a crashed GPU and none, a
pen, a pinch with a brush in hand, Caps Lock and a Russian keyboard, keys under a dialog, dark mode,
the Year slider by mouse and key, and Save a picture. Off the page, I founded some 1,600 towns on 40
seeds, to find those that stall. I searched 80 finished towns for wet lots, undivided blocks, half
built streets and near dead ends, and found nothing that README.md rules out. Forty of those, with
ponds and up to ten markets, were also measured against the rules and reopened, and all held. I
didn't try another browser, a real GPU, or a real pen or phone. Those two were Chromium's emulations.

### Bugs, worst first

The seed, the window, the places and Penden are as above.

1. **On a phone on its side, the warning that a town isn't being kept is out of sight.**
   - Input: forbid site data in Chromium's settings, and run Penden to 1300. Make the window a touch
     screen of 844 by 390, 740 by 360 or 667 by 375.
   - Right: "If storage is full or forbidden, the page says that the town isn't being kept." It's
     her cue to save a file before the town is lost.
   - Seen: not a word of it shows, unless she thinks to scroll the ledger's panel. The warning is 204
     to 249 pixels down, and the panel ends at 209, 179 or 194. Upright, at 390 by 844, it shows.
2. **A double click on Unsettled land, in My towns, founds a town on it.**
   - Input: on bare land, drag River from (900, 500) to (1100, 500), and take New land. In My towns,
     double-click the entry at (510, 391), with 0.3 seconds between the clicks.
   - Right: the painted land, with no market. Nobody tapped the map.
   - Seen: a market is founded where the entry was, and the years run. The entry becomes "Penden
     1209 · 22 lots", and only Raze gets the land back. Gaps of 0.27 to 0.42 seconds did it, and one
     of 0.22 didn't. It's like the first review's bug 1, but with no Undo in it.
3. **A pen that rests during a Hill stroke throws up a mountain.**
   - Input: on bare land, drag Hill with a pen from (900, 450) to (920, 450). Hold it there and ease
     the pressure, so that it reports twelve more moves to the same place. I sent those by the
     developer tools' `Input.dispatchMouseEvent`, with `pointerType: "pen"` and a falling `force`.
   - Right: a rise of about 4 m, as the same drag gives without the rest. The pen went nowhere.
   - Seen: a peak of over 100 m, the steepest on the map. Each report adds as much as a whole tap.
     Undo stroke does take it back.
4. **The page says to raze a town that is going to thrive.**
   - Input: on `?seed=10`, tap a market at (429, 695), and pause in 1241.
   - Right: no such advice, since its streets have closed a block of 15,859 m², which is only waiting
     out its thirty years. README.md gives this message for a town that will never close one.
   - Seen: "No block could be closed here. Raze the town, and try flatter, wider ground." It has lots
     in 1244, and 5,092 in 2000. On `?seed=4`, a market at (1188, 428) gets the message from 1240 to
     1730, and ends with 3,323 lots. It's rare, but those were two of the seven towns that got it.
5. **New land says "The town is in My towns" of a town that isn't, and its Undo keeps it again.**
   - Input: pause Penden in 1250. Open it in a second tab, raze it there, and wait ten seconds. In the
     first tab, click New land, look in My towns, and then click Undo.
   - Right: a true notice, since this tab has the last copy. And README.md says that a tab whose town
     has been removed "keeps it again only if you paint or found there".
   - Seen: that notice, while My towns is empty. After Undo, Penden is listed in both tabs.

### For the owner to decide

- **With the server out of reach, a kept town won't open, and the town gets the blame.** I founded
  Penden, took New land, stopped the server, and chose Penden in My towns. The page was still
  running, but said "That town couldn't be read", and said the same of a good file. A game master
  whose connection has dropped might delete it as broken.
- **A market is refused from 1988,** with "This town's story is over". README.md says that the story
  ends in 2000, and gives no earlier limit.
- **Several markets at the very start can ruin a town, and the ground gets the blame.** Off the page,
  four that were founded two years apart left one town in 60 with no lots, and four in the same
  month left 11. One was on seed 2, at (356, 313), (1002, 615), (538, 623) and (452, 410), where each
  alone grows over 5,000 lots. The advice for a town with no lots is to try flatter, wider ground.
- **A picture that's saved with the S key has the pointer's ring in it.** With Hill in hand and the
  mouse over the map, that's a dashed circle 300 m across.
