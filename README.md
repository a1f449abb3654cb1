# Stone Channels for Eels

This is a game for learners about taking food from a wetland without using it up. You cut channels, raise low stone dams, set woven baskets and dig holding ponds, and then watch years of flood and drought pass. The aim is a steady catch of large eels, while enough go free to breed.

It's inspired by the eel channels of the Gunditjmara people at Budj Bim, in Australia. The wetland and its numbers are invented. The game wasn't made with the Gunditjmara, and doesn't speak for them.

**The text about Budj Bim hasn't been checked against a source, and needs that before the game is published.** Most of it is in site/src/views/about.stet, and one sentence is in site/src/views/brief.stet.

## Starting it

The game is a web page that draws on a 2D canvas. It's written in Stet, whose pages are experimental, and it has only been tried in Chromium. With Stet and Node 22.15 or later, run this in the project's folder, and open the address that it prints.

    stet run --watch

## How to play

1. Pick a tool, and click or drag on the map to build. The arrow keys and Enter work too. Escape gives up a drag, Ctrl+Z undoes, and Ctrl+Shift+Z redoes. On a touch screen, pinch to look closer.
2. Look at your plan in drought, low water, high water and flood, with the buttons under the map.
3. Press "Let the years pass". Pick any season to see where eels were caught, stranded, swept past or lost from ponds.
4. Meet every goal in every year to win. If you miss one, the page gives you advice, and you can change the plan and try again.

There are eight challenges, and you keep your works from one to the next.

### Winning the first challenge

The game opens on "The first basket", with an empty plan and the Basket tool in hand.

1. Slide the basket's gaps from 2 cm to 4 cm, so that small eels can slip through.
2. Click the pale creek just after it leaves the lake, in the fourth cell of the fourth row. That leaves 36 work days. To use the keys instead, tab to the map, press the right arrow twice, and press Enter.
3. Press "Let the years pass", and then "Skip to the end".

The page says:

> A steady catch, and eels to come.
>
> You caught 35 large eels, and 113 went free to breed.

## The rules

### Rules that must always hold

- Eels choose among connected wet channels by the strength of the current.
- A basket holds only eels that are too large for its gaps.
- Every eel that enters is counted exactly once, as caught, escaped, stranded or still swimming.
- At each season's end, every large eel caught so far is exactly one of eaten, shared, died, washed out or in a pond.
- No pond holds more than 10 eels, or any eel while it's dry or flooded.
- Nobody goes hungry in a season that shares an eel, or ends with one stored.
- Ponds, and carrying eels between them, change no water, no eel's journey, and no count of eels caught, escaped, stranded or still swimming. With fewer than two ponds no eel is carried, so carrying can't affect that plan's result or advice.

### Water

- Water covers all the lower ground that it can reach from the lake or the sea.
- A dam closes or slows a route, but holds no water back. So a stretch that's dammed at both ends is dry, and a pool that's cut off empties at once.
- A flood goes over every dam, and over a basket in a deep channel.

### Eels

- Eels are 2 to 7 cm thick, and large from 5 cm. One that's exactly as thick as a gap slips through.
- Eels wait in still water and linger among reeds. One is stranded if the place that it's in goes dry.
- 150 eels enter in a year. If fewer than 30 large ones reach the sea, fewer enter in the next, down to half.

### Building

- There are 40 work days, and removing something gives its days back.
- A basket sits in the creek or a channel, and never in the river.
- Ponds are dug one at a time, on marsh or flats for 3 days, or on a stony rise for 6. A pond shares its cell with no other work.
- A lesser work replaces a greater one only where it could be built on the bare ground, and Undo brings the greater one back. So a shallow channel replaces a deep one except in the creek, and a low dam replaces a taller one except in the marsh. In those two places, remove the greater work instead.
- "Remove everything" asks first, and removes nothing without a yes. The question opens on "Keep my works", which Escape chooses too. Undo brings back a plan that was removed.

### Ponds

- A pond is *flooded* while its own cell is wet, *dry* while neither that nor any touching cell is, and otherwise *sound*.
- A pond leaves its cell's ground as it was. So eels linger on one in the marsh, and can be stranded there, or swept past on one in the flats.
- Ponds start empty, and keep their eels from year to year. Baskets and ponds take their turns in reading order, and each pond is filled, or emptied, before the next.
- As a season begins, in every challenge, people *carry* the eels of each dry or flooded pond to the first pond that's sound in the new season. It can be anywhere, and needn't touch a basket. This takes no work days.
- Room for carried eels is counted as the season begins, before its catch and its meals. Those that don't fit go on to the next sound pond, and those that fit nowhere are lost where they were. They *die* in a dry pond, and are *washed out* of a flooded one.
- A carried eel is like any other in its new pond, and isn't taken back just because its old pond recovers. Being carried adds nothing to waste, gets no pin, and doesn't affect the advice.

### Meals

- People need 6 large eels a season. Small eels are never stored or eaten.
- As each season ends, in every challenge, each basket's large catch goes into the sound ponds that touch it. People eat up to 6 of what's left, and the rest is shared with neighbors. Then they take what they still need from any ponds.
- A stored eel stays counted as caught, at its basket.

### Winning

- Every challenge has three goals for each year, which are judged in this order: catch enough large eels, let 30 large ones reach the sea, and waste few enough.
- A year's *waste* is its small catch, its stranded eels, and those that died in ponds. An eel that's washed out is neither waste nor a breeder.
- "Food all year" and "The lean years" have a fourth goal, which is judged after the others: people eat 6 in every season but the first year's summer. Missing it names the year's first hungry season.
- The same works always get the same result.

### Advice

A loss gets advice on the first goal that was missed.

- **A short catch** gets the first of these that applies.
  1. If the plan has no basket, the advice is to set one.
  2. If the year ends with no way for water to get from the lake to the sea, the advice says that the dams stopped all the water and left eels waiting. It names each season of that year in which they did, and suggests removing a dam or cutting a way around it.
  3. If no basket was *working* in that year's autumn, the advice blames a lack of current, the drought or the flood. A basket that caught any eel that autumn, large or small, was working, even if its tag shows 0%. Any other was working if its tag shows at least 1% and no flood went over it.
  4. If the year's stranded *lost catches* would have brought its catch up to the goal, the advice is about stranding. A lost catch is a large eel that's thicker than the gaps of at least one basket in the plan. This is a rule of thumb, since nobody can know that those eels would have met a basket.
  5. Otherwise, the advice is that eels follow the current.
- **Too few breeders** is blamed on the eels that were caught, left waiting or stranded, whichever were most. That advice needn't mention a dam, even if one was the cause.
- **Too much waste** is blamed on ponds if that year's deaths in them outnumber its stranded eels, and also its small catch. The advice is then to dig beside water that lasts. Otherwise it's about the larger of those other two.
- **A hungry season** gets the first of these that applies, from the run's start to that season's end. If eels died in ponds, dig beside water that lasts. If they were washed out, dig on higher ground. If they were shared, dig a pond beside a basket. Otherwise, catch more.

### What the page shows

- An eel is *swept past* if it escapes without meeting a working basket, a flood took it over a basket, a dam or the flats, and it's thicker than the gaps of at least one basket in the plan. So a plan with no basket has none, and a small eel counts if a basket is fine enough to hold it. That's a mark on the map, and not a fifth count. The mark goes on the first such basket, or else the first dam, or else the first flat.
- A pin or a basket's tag moves aside if it would cover another's text, or a pond's number. So a pin for stranded or swept eels may end up beside another pond.
- A pin for eels that died or were washed out touches no pond but its own. If it has to stand off from that one, a line of its color ties it to a dot in the pond's bed.
- A pond's number is what it holds at the moment that's shown, so carried eels show from their season's start. A season that you pick is shown at its end, after the meals. While you plan, every pond holds 0.
- A pond's description says how many eels were carried out of it in the period shown, unless that's 0. An eel that's carried out of it twice counts twice. It also warns if the pond touches no basket, though eels can be carried to such a pond.
- Meals are shown in the two challenges with the fourth goal, or with a pond in the plan. Only those two challenges mark a hungry season, since no other can miss that goal.
- If the browser's graphics restart, the map comes back by itself, and the plan, Undo and any run are kept.

### Mouse, keys and touch

- The map stays where it is while it's pressed. It scrolls to follow the arrow keys.
- A right click builds nothing.
- A drag belongs to the pointer that began it. Other presses, Enter and Space are ignored until it ends.
- One finger draws, except on a phone, where it scrolls. Two fingers that are put down together and spread zoom the page and change nothing, at any width and with any tool.
- A pinch is told from a drag by whether the first finger has begun to slide when the second lands. The browser decides that, at about 15 pixels in the Chromium that was tried. If it has, it's a drag: the second finger is ignored, nothing zooms, and Undo takes back what was built. If it hasn't, and they then move with both down, it's a pinch and builds nothing. So a brush of a second finger, or a resting thumb, may stop a drag from starting.
- Undo appears about where "Next challenge" and "Change the plan" were, so a stray second tap may land on it. Redo brings that step back.

### Saving

- Works are saved in the browser's local storage, so a browser's crash may lose the last minute's work.
- Every tab shares one plan. A tab takes the newest before it changes anything, and can't undo another tab's work.
- Saved works are built again a step at a time, so a step that its place or the work days refuse is left out. A save that can't be read, such as one with a 9 cm gap, gives an empty plan. Neither shows a message.
- Saves from before there were ponds load, but that older page can't read a plan with a pond, or progress that names one of the last two challenges.

## What's proved

Stet's prover checks the statements below for any plan and any weather. The names in brackets are files in site/src/rules. There are three limits.

- The proofs are about what the game works out. Showing it on the page is only tested.
- It isn't proved that the game never stops with an error. Indexes, arithmetic and `require` lines are checked as it runs, wherever they aren't proved.
- The wetland's heights, each year's weather and each challenge's targets are taken as given.

### Water and eels

- **Water** (water, world, calendar). In each season, water stands at that season's level over all the lower ground that it can reach from the lake or the sea, and nowhere else. Currents only run between wet cells that touch. Where they do run, and how strongly, is only tested, and the rules below take that as given.
- **Moving** (eel, journey, migration). At each step, an eel follows a current to a wet cell that touches its own. It can only stay put in still water, among reeds, or in a dry cell. It's stranded exactly when its cell is dry, and escapes exactly when it gets to the sea.
- **Choosing** (eel, journey). Each move is a new raffle, in which a current twice as strong has twice the tickets. Among reeds, an eel first rolls a four-sided die, and stays put on three of its sides. That the raffle and the die are fair is only tested.
- **Baskets** (eel, journey). An eel is only caught at a basket whose gaps are narrower than it is. Such a basket always holds it, unless a flood is going over.
- **Counting** (tally). At any moment, each eel that has entered is counted exactly once, as caught, escaped, stranded or still swimming, according to what happened to it. It's counted as large from 5 cm. None is lost or counted again where two seasons or years meet.
- **Breeding** (migration). 150 eels enter in the first year, and after any year in which 30 or more large ones reached the sea. In any other year, from 75 to 149 do.

### Keeping and eating the catch

- **No eel goes missing** (meals). At each season's end, the large eels caught so far add up to those eaten, shared, dead, washed out and in ponds.
- **Meals** (meals). People eat at most 6 in a season. They never eat fewer in one that shares an eel, or ends with one stored.
- **Ponds** (pond, meals). Ponds start empty, and each season's water makes them sound, dry or flooded. None holds more than 10, or any eel while it's dry or flooded. Eels that aren't carried out of a dry pond die, and those left in a flooded one are washed out.
- **Carrying** (carrying, meals). As many eels are carried into sound ponds as out of dry and flooded ones. None dies or is washed out unless the sound ponds are all full, or there are none. Ponds give and take in reading order, and each is emptied or filled before the next. With fewer than two ponds, no eel is carried.
- **Storing and taking out** (meals). When a basket's catch is stored, it fills just the sound ponds that touch it, one after another, and eels are only left over if those are full. When eels are taken out, each pond is emptied before the next. It's only tested that a season really does store each basket's catch, and takes its steps in the right order. So how many eels a pond ends a season with is only tested.

### Results, building and advice

- **The table and the verdict** (outcome, challenge, food). Each year's figures are the true count of its eels and meals, for the plan and the challenge that were run. You win exactly when every year meets every goal, with deaths in ponds counted as waste. Otherwise the verdict names the first year that missed a goal, and the first goal that it missed. For meals, it names that year's first hungry season.
- **The map's numbers** (marks). A cell's caught and stranded numbers count just the eels that ended that way there, in the period shown, and they add up to that period's totals. No eel is marked as swept past if it would slip through every basket. Any other eel that a flood is found to have swept past is counted at that place and time. Finding those eels is only tested.
- **Building** (site, plan). The days spent and the days left always add up to 40, and neither is negative. A change that its place allows is built exactly when there are days for it, and touches no other cell. One that's refused changes nothing. Ponds are allowed on just the marsh, flats and stony rises that have nothing built on them, and nothing can be built on a pond. Where other works are allowed, and what any work costs, is only tested.
- **Removing everything** (site/src/app.stet). No control or key can do what "Remove everything" does without asking a question and getting a yes. Which of the question's buttons and keys mean yes is only tested.
- **Advice** (advice). Four of the choices under [Advice](#advice) are made exactly as it says: when the dams get the blame for a short catch, and for which seasons; when stranding or the current does; when ponds get the blame for waste; and which advice a hungry season gets. After an autumn in which an eel was caught, you're never told that your basket had no current, was dry or was under the flood. The proof takes the way to the sea as shut when no water is running.

## What's only tested

- Tests check the currents' directions and strengths, and that they neither make nor lose any water, apart from rounding. That can leave a trickle into a dead end, of about a hundred-thousandth of the flow.
- They check that water runs exactly when it has a way from the lake to the sea, and that only dams can shut that way.
- They check that the random numbers are fair, so that eels really do divide as the water does, and linger for three ticks in four among reeds.
- They check the eels' sizes, each season's share of them, and just how many come after a lack of breeders.
- They check which changes each kind of place allows, apart from ponds, and how many days each takes.
- To see that ponds change no water, journey or swept mark, they compare random plans with and without their ponds. They also compare the journeys and counts of two runs in which eels are carried.
- To see that each season stores its catch and takes its steps in order, they compare carrying, meals and ponds with a plain reading of the rules, an eel at a time, on random plans. They do the same for which eels a flood swept past, and where and when.
- They check what the map shows of each pond, the pins for what it lost, and how many its description says were carried out (pond_marks).
- They check the rest of the advice, and how any advice is put into words.
- They win each challenge, and play the example above.
- They play the page, with drags, keys, touch, undo and saving, and check that it shows the run of the chosen challenge. They read the tables, the verdict, the canvas's colors, and each pin's number, kind and place. They take a number as it's handed to the canvas, and check that one leaves ink, but don't make out its digits from the pixels.
- They check that pins and tags keep clear of each other, in random crowds of up to four cells' pins, four ponds round a basket, or ten baskets. They check that a pond's pins touch no other pond, and that their lines aren't hidden and cross no number, in random clusters of ponds, and with twelve packed together.
- Two scripts check that the map comes back after a graphics restart. They kill Chromium's GPU process, which draws in software there, and compare pictures.
- A script checks that a pinch zooms and builds nothing, and that a drag never zooms. It sends Chromium emulated touches, and no real touch screen has been tried. Another script checks a right click.

## The code

In site/src, rules/ has the game with no page in it, state/ has the vars, picture/ paints the canvas, and views/ has the markup. The .tests files at the top of site/src play the page. test/ has scripts that drive the built page through Chromium's DevTools, for what a page test can't do or see.

The tests share their plans in rules/samples.tests, a player's steps in player.tests, and their way of reading the map's text in lettering.tests. Spec functions and the tests' plain models, such as `plain_seasons`, `plain_sweeps` and `covers`, repeat the code on purpose. Keep them apart from it, so that one slip can't change both.

These commands check it.

    stet test           # some tests need Chromium
    stet test --scripts # those in test/ need Python 3 too
    stet prove

The page uses Stet's look, icons, tabs, dialog, toasts, tooltips, shortcuts, data_table and undo. It leaves out extra/zoomable, where a drag and the arrow keys pan the picture, because here they build. On a phone the map scrolls sideways instead, and a pinch is left to the browser, which zooms the whole page.
