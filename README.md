# Stone Channels for Eels

A game for learners, drawn on a 2D canvas. You cut channels, raise low stone dams, set woven baskets and dig holding ponds, and then watch years of flood and drought pass. The aim is a steady catch of large eels, while enough go free to breed.

It's inspired by the eel channels of the Gunditjmara people at Budj Bim, in Australia. The wetland and its numbers are invented. The game wasn't made with the Gunditjmara, and doesn't speak for them.

    stet run --watch    # serves the page
    stet test           # some tests need Chromium
    stet test --scripts # those in test/ need Python 3 too
    stet prove

It's written in Stet, whose pages are experimental. This one has only been tried in Chromium.

## How to play

1. Pick a tool, and click or drag on the map. The arrow keys and Enter work too, Escape gives up a drag, and Ctrl+Z undoes. Pinch to look closer.
2. Look at your plan in drought, low water, high water and flood.
3. Let the years pass. Pick any season to see where eels were caught, stranded, swept past or lost from ponds.
4. Meet every goal in every year to win. There are eight challenges, and your works carry on from one to the next. They're kept in the browser.

## The rules

These come from the brief.

- Eels choose among connected wet channels by the strength of the current.
- A basket holds only eels that are too large for its gaps.
- Every eel that enters is counted exactly once, as caught, escaped, stranded or still swimming.

These were decided here.

- Water covers all the lower ground that it can reach from the lake or the sea. A dam closes or slows a route, but holds no water back, for now. So a stretch that's dammed at both ends is dry, and a pool that's cut off empties at once.
- Eels are 2 to 7 cm thick, and large from 5 cm. One that's exactly as thick as a gap slips through.
- Eels wait in still water and linger among reeds. One is stranded if the place that it's in goes dry.
- A basket sits in the creek or a channel, and never in the river. A flood goes over every dam, and over a basket in a deep channel.
- An eel is *swept past* if it escapes without meeting a working basket, a flood took it over a basket, a dam or the flats, and it's thicker than the gaps of at least one basket in the plan. So a plan with no basket has none, and a small eel counts if a basket is fine enough to hold it. That's a mark on the map, and not a fifth count. The mark goes on the first such basket, or else the first dam, or else the first flat.
- 150 eels enter in a year. If fewer than 30 large ones reach the sea, fewer enter in the next, down to half.
- There are 40 work days, and removing something gives its days back.
- A lesser work replaces a greater one only where it could be built on the bare ground. So a shallow channel replaces a deep one except in the creek, and a low dam replaces a taller one except in the marsh. Undo brings it back. In those two places, remove the greater work instead.
- "Remove everything" asks first, and removes nothing without a yes. The question opens on "Keep my works", which Escape chooses too. Undo brings back a plan that was removed.
- The same works always get the same result.
- The map stays where it is while it's pressed.
- A drag belongs to the pointer that began it. Other presses, Enter and Space are ignored until it ends.
- Two fingers that are put down together and spread zoom the page and change nothing, at any width and with any tool. One finger draws, except on a phone, where it scrolls.
- There's a limit to telling a pinch from a drag, and it goes by whether the first finger has begun to slide when the second lands. The browser decides that, at about 15 pixels in the Chromium that was tried. If it has, it's a drag: the second finger is ignored, nothing zooms, and Undo takes back what was built. If it hasn't, and they then move with both down, it's a pinch and builds nothing, even if the second was only a brush or a resting thumb.
- Works are saved in the browser's local storage, so a browser's crash may lose the last minute's work.
- If the browser's graphics restart, the map comes back by itself, and the plan, Undo and any run are kept.
- Every tab shares one plan. A tab takes the newest before it changes anything, and can't undo another tab's work.
- A pin or a basket's tag moves aside if it would cover another's text, or a pond's number. The map scrolls to follow the arrow keys.
- A pin for eels that died or were washed out touches no pond but its own. If it has to stand off from that one, a line of its color ties it to a dot in the pond's bed.
- A loss gets advice on the first goal that was missed. If that's a short catch, the plan has a basket, and the year ends with no way for water to get from the lake to the sea, the advice says that the dams stopped all the water and left eels waiting. It names each season of that year in which they did, and suggests removing a dam or cutting a way around it.
- A *lost catch* is a large eel that's thicker than the gaps of at least one basket in the plan. If a catch is short though a basket was working in the autumn's current, and the dams aren't to blame, the advice goes by the lost catches that were stranded in that year. If they would have brought its catch up to the goal, it's about stranding, and otherwise it's that eels follow the current. This is a rule of thumb, since nobody can know that those eels would have met a basket.
- For that advice, a basket that caught any eel, large or small, in the year's autumn was working in that autumn's current, even if its tag shows 0%. Any other was working if its tag shows at least 1% and no flood went over it.
- The advice on too few breeders needn't mention a dam, even if one was the cause.

### Ponds and meals

These must always hold.

- At each season's end, every large eel caught so far is exactly one of eaten, shared, died, washed out or in a pond.
- No pond holds more than 10, or any eel while it's dry or flooded.
- Nobody goes hungry in a season that shares an eel, or ends with one stored.
- Carrying changes no eel's journey, and no count of eels caught, escaped, stranded or still swimming. It changes no result or advice for a plan with fewer than two ponds.

These are the owner's rules.

- Ponds are dug one at a time, on marsh or flats for 3 days, or on a stony rise for 6. A pond shares its cell with no other work. It changes no water and no eel's journey.
- A pond is *flooded* while its own cell is wet, *dry* while neither that nor any touching cell is, and otherwise *sound*.
- As a season begins, in every challenge, people carry the eels of each dry or flooded pond to the first pond that's sound in the new season. It can be anywhere, and needn't touch a basket. This takes no work days. Carried eels that don't fit go on to the next sound pond, and those that fit nowhere are lost where they were. Eels that are left in a dry pond die, and those left in a flooded one are washed out.
- A carried eel adds nothing to waste, gets no pin, and doesn't affect the advice. It's then like any other in its new pond, and isn't taken back just because its old pond recovers.
- The map shows the ponds' new numbers from the season's start. A pond's description says how many eels were carried out of it in the period shown, unless that's 0.
- People need 6 large eels a season. As each season ends, in every challenge, each basket's large catch goes into the sound ponds that touch it. People eat up to 6 of what's left, and the rest is shared with neighbors. Then they take what they still need from any ponds. Small eels are never stored or eaten.
- Baskets and ponds go in reading order, and each pond is filled, or emptied, before the next. Ponds start empty, and keep their eels from year to year.
- A stored eel stays counted as caught, at its basket. One that dies in a pond also adds to that year's waste. One that's washed out is neither waste nor a breeder.
- "Food all year" and "The lean years" have a fourth goal, judged after the others in each year: people eat 6 in every season but the first year's summer.
- Missing it names the year's first hungry season. The advice is the first that applies, from the run's start to that season's end. If eels died in ponds, dig beside water that lasts. If they were washed out, dig on higher ground. If they were shared, dig a pond beside a basket. Otherwise, catch more.
- Too much waste gets the first of those if that year's pond deaths outnumber its stranded eels, and also its small catch.
- A pond that touches no basket still gets its warning, though eels can be carried to it.
- Meals are shown in those two challenges, or with a pond in the plan.

These were decided here.

- Room for carried eels is counted as the season begins, before its catch and its meals.
- An eel that's carried out of the same pond twice in a period counts twice in its description.
- A pond's number is what it holds at the moment that's shown. A season that you pick is shown at its end, after the meals. While you plan, every pond holds 0.
- Only the two challenges with the fourth goal mark a hungry season, since no other can miss it.
- A pond leaves its cell's ground as it was. So eels still linger on one in the marsh, and can be stranded there, or swept past on one in the flats.

## What's proved

The names in brackets are files in site/src/rules. The rules below hold for any plan and any weather, with three limits.

- They're about what the game works out. Showing it on the page is only tested.
- It isn't proved that the game never stops with an error.
- The wetland's heights, each year's weather and each challenge's targets are taken as given.

### Water and eels

- **Water** (water, world, calendar). In each season, water stands at that season's level over all the lower ground that it can reach from the lake or the sea, and nowhere else. Currents only run between wet cells that touch. Where they do run, and how strongly, is only tested, and the rules below take that as given.
- **Moving** (eel, journey, migration). At each step, an eel follows a current to a wet cell that touches its own. It can only stay put in still water, among reeds, or in a dry cell. It's stranded exactly when its cell is dry, and escapes exactly when it gets to the sea.
- **Choosing** (eel, journey). Each move is a new raffle, in which a current twice as strong has twice the tickets. Among reeds, an eel first rolls a four-sided die, and stays put on three of its sides. That the raffle and the die are fair is only tested.
- **Baskets** (eel, journey). An eel is only caught at a basket whose gaps are narrower than it is. Such a basket always holds it, unless a flood is going over.
- **Counting** (tally). At any moment, each eel that has entered is counted exactly once, as caught, escaped, stranded or still swimming, according to what happened to it. It's counted as large from 5 cm. None is lost or counted again where two seasons or years meet.
- **Breeding** (migration). 150 eels enter in the first year, and after any year in which 30 or more large ones reached the sea. In any other year, from 75 to 149 do.

### Keeping and eating the catch

- **No eel goes missing** (meals). At each season's end, the large eels caught so far add up to those eaten, shared, dead, washed out and in ponds.
- **Meals** (meals). People eat at most 6 in a season. They never eat fewer in one that shares an eel, or ends with one stored.
- **Ponds** (pond, meals). Ponds start empty, and each season's water makes them sound, dry or flooded. None holds more than 10, or any eel while it's dry or flooded. Eels that aren't carried out of a dry pond die, and those left in a flooded one are washed out.
- **Carrying** (carrying, meals). As many eels are carried into sound ponds as out of dry and flooded ones. None dies or is washed out unless the sound ponds are all full, or there are none. Ponds give and take in reading order, and each is emptied or filled before the next. With fewer than two ponds, no eel is carried.
- **Storing and taking out** (meals). When a basket's catch is stored, it fills just the sound ponds that touch it, one after another, and eels are only left over if those are full. When eels are taken out, each pond is emptied before the next. It's only tested that a season really does store each basket's catch, and takes its steps in the right order. So how many eels a pond ends a season with is only tested.

### Results, building and advice

- **The table and the verdict** (outcome, challenge, food). Each year's figures are the true count of its eels and meals, for the plan and the challenge that were run. You win exactly when every year meets every goal, with deaths in ponds counted as waste. Otherwise the verdict names the first year that missed a goal, and the first goal that it missed. For meals, it names that year's first hungry season.
- **The map's numbers** (marks). A cell's caught and stranded numbers count just the eels that ended that way there, in the period shown, and they add up to that period's totals. No eel is marked as swept past if it would slip through every basket. Any other eel that a flood is found to have swept past is counted at that place and time. Finding those eels is only tested.
- **Building** (site, plan). The days spent and the days left always add up to 40, and neither is negative. A change that its place allows is built exactly when there are days for it, and touches no other cell. One that's refused changes nothing. Ponds are allowed on just the marsh, flats and stony rises that have nothing built on them, and nothing can be built on a pond. Where other works are allowed, and what any work costs, is only tested.
- **Removing everything** (site/src/app.stet). No control or key can do what "Remove everything" does without asking a question and getting a yes. Which of the question's buttons and keys mean yes is only tested.
- **Advice on dams** (advice). You're told that dams stopped the water exactly when the catch was short, the plan has a basket, and no water is running as that year ends. The seasons that it names are just those of that year in which none ran.
- **Advice on other short catches** (advice). They're blamed on stranding or on the current exactly when a basket was working in autumn. Stranding gets the blame if that year's stranded lost catches would have made up the catch, and the current otherwise. Here a basket is working if it caught any eel that autumn, or if its tag shows at least 1% of the current and no flood is going over it. After an autumn in which an eel was caught, you're never given the advice for a basket that had no current, was dry or was under the flood. The dams are considered first.
- **Advice on ponds** (advice). A hungry season gets the first of its four pieces of advice that applies by its end. Waste is blamed on ponds exactly when more eels died in them that year than were stranded, and more than were caught small.

## What's only tested

- The currents' directions and strengths, and that they neither make nor lose any water, apart from rounding. That can leave a trickle into a dead end, of about a hundred-thousandth of the flow.
- That water runs exactly when it has a way from the lake to the sea, and that only dams can shut that way.
- That the generator is fair, so that eels really do divide as the water does, and linger for three ticks in four among reeds.
- The eels' sizes, each season's share of them, and just how many come after a lack of breeders.
- Which changes each kind of place allows, apart from ponds, and how many days each takes.
- That ponds change no water, journey or swept mark. Drawn plans are compared with and without their ponds, and so are the journeys and counts of two runs in which eels are carried.
- That each season stores its catch, and takes its steps in order. Carrying, meals and ponds are compared with a plain reading of the rules, an eel at a time, on drawn plans.
- What the map shows of each pond, the pins for what it lost, and how many its description says were carried out (pond_marks).
- Which eels a flood took past the baskets, and where and when. That's compared with a plain reading of the rule, on drawn plans.
- Which of the other advice is given, and how any advice is put into words.
- That each challenge can be won.
- All that the page draws and does, including drags, keys, touch, undo and saving, and that it shows the run of the chosen challenge. The tests read the table, the verdict, the canvas's colors, and each pin's number, kind and place. That pins and tags keep clear of each other is tested on drawn crowds of up to four cells' pins, four ponds round a basket, or ten baskets. That a pond's pins touch no other pond, and that their lines aren't hidden and cross no number, is tested on drawn clusters of ponds, and on twelve packed together. The tests take a number as it's handed to the canvas, and check that one leaves ink, but don't make out its digits from the pixels.
- That the map comes back after a graphics restart. Scripts kill Chromium's GPU process, which draws in software there, and compare pictures.
- That a pinch zooms and builds nothing, and that a drag never zooms. A script sends Chromium emulated touches, and no real touch screen has been tried.

## What's checked as it runs

Indexes, arithmetic and `require` lines are checked at run time wherever they aren't proved. Saved works are built again a step at a time, so a step that its place or the budget refuses is left out. A save that can't be read, such as one with a 9 cm gap, gives an empty plan. Saves from before there were ponds still load, but that older page can't read a plan with a pond, or progress that names a new challenge.

## The code

In site/src, rules/ has the game with no page in it, state/ has the vars, picture/ paints the canvas, and views/ has the markup. test/ has scripts that drive the built page through Chromium's DevTools, for what a page test can't do or see.

It uses Stet's look, icons, tabs, dialog, toasts, tooltips, shortcuts, data_table and undo. It leaves out extra/zoomable, where a drag and the arrow keys pan the picture, because here they build. On a phone the map scrolls sideways instead, and a pinch is left to the browser, which zooms the whole page.
