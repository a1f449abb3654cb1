# Reviews

## 2027-01-08, of 3612365

Three small bugs. None changes a count or a win, or loses work. Places are (column, row), counted from 0 at the top left.

### Bugs

1. **A washed-out pin is drawn on a pond that lost no eels.**
   - Input: "The lean years", with a 5 cm basket at (9, 3), a taller dam at (3, 5), and ponds at (10, 2) and (10, 4). Let the years pass, and skip to the end.
   - Right answer: the pin for 13 washed out is seen to belong to the marsh pond at (10, 2), whose description has them. The map is there to show where ponds lost eels. (10, 4) is on a stony rise, which the game says no flood covers.
   - What it did: the pin overlaps the rim of (10, 4), and doesn't touch (10, 2). The "20 died" pin lies between it and its own pond, and nothing ties it there. A learner would read that the high pond was washed out. Of 7,375 drawn maps with two or more ponds and a loss from one, 14 had such a pin clearly nearer to another pond.
2. **The advice says that no current reached a basket in autumn, though the basket caught an eel then.**
   - Input: "The first basket", with a deep channel at (0, 0), (0, 1) and (1, 1), and a 4 cm basket at (1, 1). Skip to the end, and pick year 1's autumn.
   - Right answer: advice that's true of the run, such as to send the basket more current. Eels only move with a current, so one reached it, and the channel is wet all along.
   - What it did: it says "No current reached a basket in autumn, when most eels run. A channel needs water at both ends", beside that autumn's map with 1 caught at the basket. It's rare: 19 of 160,000 drawn runs had such advice with a catch that autumn.
3. **In two places, a lesser work doesn't replace a greater one.**
   - Input: cut a deep channel in the creek at (9, 3), and then click it with a shallow one. Or raise a taller dam in the marsh at (9, 1), and then click it with a low one.
   - Right answer: README.md says, with no exception, that a shallow channel replaces a deep one, as a low dam replaces a taller one.
   - What it did: both are refused, with "This is already as deep as that channel would be" and "This ground is already as high as that dam would be". The first work stays until it's removed. It may be the README that should change.

### For the owner to decide

These are gaps that README.md names. Each was tried, and does what it says.

- **Where do carried eels go when the first sound pond is full?** This is still the README's open question. In "The lean years", with the ticket's works and ponds at (4, 4) and (10, 6), 5 are carried and 5 are washed out in year 2's autumn, where the ticket would carry all 10. That plan still wins. Eels were lost beside a full, sound pond in 2,390 of the 160,000 drawn runs.
- **Should a pond that's only a refuge be warned about?** With ponds at (3, 2) and (9, 4), as in the ticket's case 5, the second says "It touches no basket!" even while it holds the eels that it saved. A learner may remove it.
- **Should the player be told that a save couldn't be read?** One bad step, such as a 9 cm gap, empties the whole plan, and the page says nothing. It takes a damaged or hand-edited save. The old text is kept in storage, but the page offers no way back to it.

### What was tried

- **The rules,** on 20,000 drawn plans in all eight challenges, looking for panics and for advice that the run contradicts. On 3,000 of them, the proved rules about counting, baskets, meals and carrying were checked again at every season's end, and held.
- **Whether carrying can cost a win.** A spare pond was added to winning plans in 23,900 ways, and none then lost.
- **The page,** in Chromium only: the ticket's cases 3 and 5, each season's count in a six-year run, pausing just after a carry, playing again, double clicks, Undo and Redo from several controls and during a drag, getting back a cleared plan, a second tab that clears the plan during a run, damaged and full storage, and pictures on a desktop and a phone.
- **Not tried:** a browser's crash, and the older page with a newer save. The owner has accepted both.
