# Reviews

## 8 January 2027, at a676416

I drove the built page in Chromium, on a software GPU: strokes and undos by button and key, double
clicks, Raze, Delete and their Undo, reloads, two tabs, odd seeds and addresses, files that were cut
short, doubled or not towns, a canceled opening, a minute's scribbling with each brush, a slowed
processor, and about thirty window sizes. I also grew 50 towns to 2000 through random paint, undos
and markets, and four more on the page. All kept the rules when measured, and reopened exactly. I
found nothing wrong with the treasury, the lots, the streets or the names. I didn't try another
browser, a real GPU, or full storage.

### Bugs, worst first

All are on `?seed=7` in a window of 1280 by 800, unless one says otherwise. Penden is a market tapped
at (640, 347), and places are in pixels.

1. **A double click on Undo founds a market in the town that it rescues, for good.**
   - Input: pause Penden in 1300, with Look in hand. Click Raze the town, or New land. Double-click
     the notice's Undo, which is at about (1191, 682) after a Raze.
   - Right: Penden as it was, which has 5,122 lots and 582,527 crowns in 2000. Undo is there to give
     the town back, and nobody picked the Market tool.
   - Seen: Penden comes back with Market in hand, and the second click lands on the map. The
     chronicle gains "1300 A market is chartered at Marlminster", and the years run. That's kept over
     the old entry, and nothing takes a market back. In 2000 it has 5,840 lots and 776,780 crowns.
2. **On a slow device, Pause doesn't stop the years at 16×.**
   - Input: found Penden, choose 16×, slow the processor six times in Chromium's developer tools, and
     click Pause as 1700 passes. In a test tab, `set_frame_rate(6)`, 16×, `wait(5s)` and Pause
     do it too.
   - Right: the town stops in the year on show. Years that have grown can't be taken back, so the
     chance to paint or found in that year is lost.
   - Seen: the button turned to Play in 1714, and the town grew for some twenty seconds more, to 1944.
     The test tab was paused in 1344, and went on to 1440. At full speed it stops at once.
3. **In a small window, the timeline is off the bottom, and the page can't be scrolled to it.**
   - Input: Penden in 1300, on a touch screen of 533 by 320 or 480 by 320, as on a small phone on its
     side. At 540 by 360, 360 by 400 and 390 by 420, it's partly off.
   - Right: README.md and the ticket say that every button fits a window that's 360 pixels wide or more.
   - Seen: the timeline runs from 321 to 437 pixels down. So at a height of 320 there's no Pause, no
     speed and no Year. At 480 by 320 and 540 by 360, a house's card also overlaps both top panels.
4. **A Level tap that changes no ground can count as a stroke.**
   - Input: on bare land, tap Hill at (1100, 650). Zoom all the way out, tap Level at (1192, 160),
     which is on the desk beside the map, and press Ctrl+Z.
   - Right: the hill goes, since "one that changed nothing doesn't count". That tap changes no
     height and no distance to water.
   - Seen: the hill stays until a second Ctrl+Z. Of 128 Level taps 80 m outside the map, 47 counted.
5. **The page blames another tab when there's only one.**
   - Input: pause Penden in 1230, and click New land. Within ten seconds, open Penden from My towns,
     tap Hill at (1100, 650), and click the Undo that New land offered.
   - Right: Penden as it's kept, or at least a true notice.
   - Seen: the older Penden comes to the table, with "Another tab has changed this town." The hill is
     safe in My towns.

### For the owner to decide

These look deliberate, but could hurt someone.

- **A slip can't be undone once the town nears it,** which is README.md's first open question. With
  Penden in 1300, I dragged River through (400, 250), (430, 400) and (400, 550), and pressed Play. Undo
  stroke was dimmed for good nine seconds later, at 1×.
- **Raze in a forgotten tab removes centuries that another tab grew.** One tab had Penden in 1230.
  Another ran it to 2000, and was closed. The first gave no warning, and its Raze left My towns empty.
- **Dismissing the notice of a Raze removes the town at once.** The × is beside Undo, and README.md
  says that there are ten seconds, "whatever else you do".
- **A double click on Delete can delete two towns.** With eleven in the list, the next row moved
  under the pointer. Each had its own Undo, but both notices read "Penden is deleted."
