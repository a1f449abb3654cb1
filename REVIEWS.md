# Reviews

The bugs in both reviews of 2027-01-08 have been dealt with, and their questions settled. README.md has the rules as they stand.

## 2027-01-08, of 3998a5b

This looked where the review below didn't, mostly at how the page meets the browser and the pointer. It found two small bugs, and neither changes a count or a win. The code is the same as in that review, so its bugs and questions are still open. Places are (column, row), counted from 0 at the top left.

### Bugs

1. **After the browser's graphics restart, the map is ruined and clicks build in the wrong place.**
   - Input: open the page in Chromium with an accelerated canvas, and restart its GPU process, as a graphics driver's reset would. Here that was DevTools' `Browser.crashGpuProcess`, with the flags `--enable-gpu --use-angle=swiftshader --enable-unsafe-swiftshader --ignore-gpu-blocklist --enable-gpu-rasterization`. The page keeps running. Pick "High water" and the Dam tool, and click the creek where (9, 3) is drawn.
   - Right answer: the map as it was, and a dam at (9, 3). The browser gave the canvas back, and a click has to build on the cell that it points at.
   - What it did: the land, the water and the works vanished, leaving smears of ripples and eels on black. With another water level the map came back at two thirds of its size, and the click built and saved a dam at (6, 2). It stayed shrunken in another challenge and during a run. A reload mends it, but the page doesn't say so.
2. **In a narrow window, one click with Remove takes out two works.**
   - Input: "The first basket", with a mouse, in a window 390 pixels wide and 900 tall that's scrolled to the top. Build a basket at (3, 3) and a pond at (3, 2). With Remove, press on the middle of the pond, let the mouse slip one pixel to the right, and let go.
   - Right answer: only the pond goes, leaving 36 work days, since the player only clicked the pond.
   - What it did: the map jumped up 18 pixels during the press. The basket went too, and the empty plan was saved. Undo brings both back. It happened at widths of 320, 360 and 390, but not at 400 or more, and not with a finger.

### For the owner to decide

- **Should a pinch on a tablet build?** At 820 pixels wide, with the Channel tool, an upright pinch on (6, 7) didn't zoom. It cut and saved four cells of channel, for 12 days. That follows README.md, where a drag belongs to the pointer that began it, but at a phone's width the same pinch zooms and builds nothing.
- **Should "Remove everything" ask first, or say what it did?** It often appears just where the right end of "Change the plan" or "Next challenge" was. A true double click is ignored, but two separate presses empty the plan and save it. To see that, win "The first basket" with a 4 cm basket at (3, 3) in an 820 by 1100 window, and tap the right end of "Next challenge" twice, half a second apart. Undo brings the plan back, but Undo doesn't outlast a reload.

### What was tried

- **The rules,** on 4,000 drawn plans across the eight challenges. The proved rules about water, moving, breeding and refused changes were checked again, and held. Every plan came back from its blueprint unchanged, and no advice on dams, gaps, stranding, drought or breeders contradicted its run.
- **The ticket's cases 1, 2, 4 and 6,** by their ponds' numbers, totals and advice. The first challenge's hint also wins at all 19 cells of the creek.
- **The built page,** in Chromium only: blocked storage, wins in two tabs, a frozen tab, Redo after a refused click, Ctrl+Z with Caps Lock and a Russian keyboard, the arrow keys with the mouse resting on the map, a right click during a drag, sorting the table, and forced colors. With every route dammed and about 260 eels waiting, it kept to about 60 frames a second.
- **Not tried:** other browsers, a screen reader, and a real GPU or touch screen. Touches were emulated.

## 2027-01-08, of 3612365

Three small bugs. None changes a count or a win, or loses work. Places are (column, row), counted from 0 at the top left.

### Bugs

1. **A washed-out pin is drawn on a pond that lost no eels.**
   - Input: "The lean years", with a 5 cm basket at (9, 3), a taller dam at (3, 5), and ponds at (10, 2) and (10, 4). Let the years pass, and skip to the end.
   - Right answer: the pin for 13 washed out is seen to belong to the marsh pond at (10, 2), whose description has them. The map is there to show where ponds lost eels. (10, 4) is on a stony rise, which the game says no flood covers.
   - What it did: the pin overlaps the rim of (10, 4), and doesn't touch (10, 2). The "20 died" pin lies between it and its own pond, and nothing ties it there. A learner would read that the high pond was washed out. Of 7,375 drawn maps with two or more ponds and a loss from one, 14 had such a pin clearly nearer to another pond.
2. **The advice says that no current reached a basket in autumn, though the basket caught an eel then.**
   - Input: "The first basket", with a deep channel at (0, 0), (0, 1) and (1, 1), and a 4 cm basket at (1, 1). Skip to the end, and pick year 1's autumn.
   - Right answer: advice that's true of the run, such as to send the basket more current. Eels only move with a current, so one reached it, and the channel is wet all along.
   - What it did: it says "No current reached a basket in autumn, when most eels run. A channel needs water at both ends", beside that autumn's map with 1 caught at the basket. It's rare: 19 of 160,000 drawn runs had such advice with a catch that autumn.
3. **In two places, a lesser work doesn't replace a greater one.**
   - Input: cut a deep channel in the creek at (9, 3), and then click it with a shallow one. Or raise a taller dam in the marsh at (9, 1), and then click it with a low one.
   - Right answer: README.md says, with no exception, that a shallow channel replaces a deep one, as a low dam replaces a taller one.
   - What it did: both are refused, with "This is already as deep as that channel would be" and "This ground is already as high as that dam would be". The first work stays until it's removed. It may be the README that should change.

### For the owner to decide

These are gaps that README.md names. Each was tried, and does what it says.

- **Where do carried eels go when the first sound pond is full?** This is still the README's open question. In "The lean years", with the ticket's works and ponds at (4, 4) and (10, 6), 5 are carried and 5 are washed out in year 2's autumn, where the ticket would carry all 10. That plan still wins. Eels were lost beside a full, sound pond in 2,390 of the 160,000 drawn runs.
- **Should a pond that's only a refuge be warned about?** With ponds at (3, 2) and (9, 4), as in the ticket's case 5, the second says "It touches no basket!" even while it holds the eels that it saved. A learner may remove it.
- **Should the player be told that a save couldn't be read?** One bad step, such as a 9 cm gap, empties the whole plan, and the page says nothing. It takes a damaged or hand-edited save. The old text is kept in storage, but the page offers no way back to it.

### What was tried

- **The rules,** on 20,000 drawn plans in all eight challenges, looking for panics and for advice that the run contradicts. On 3,000 of them, the proved rules about counting, baskets, meals and carrying were checked again at every season's end, and held.
- **Whether carrying can cost a win.** A spare pond was added to winning plans in 23,900 ways, and none then lost.
- **The page,** in Chromium only: the ticket's cases 3 and 5, each season's count in a six-year run, pausing just after a carry, playing again, double clicks, Undo and Redo from several controls and during a drag, getting back a cleared plan, a second tab that clears the plan during a run, damaged and full storage, and pictures on a desktop and a phone.
- **Not tried:** a browser's crash, and the older page with a newer save. The owner has accepted both.
