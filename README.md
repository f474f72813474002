# The Creeping Campsite

Drain, plant and prop up a hillside campground, where last week's rain can set the ground sliding long after the sky clears. You have six years of ever larger storms to save all that you can.

    stet build
    tmp/main             # a random hill
    tmp/main --seed 2    # hill 2, with the same weather every time

It needs a color terminal of at least 80 by 24, and doubles its picture from 160 by 40. A game takes about five minutes of running time, and isn't saved.

| Key | Does |
|-|-|
| ← → or h l | Move the cursor. With Shift, in strides. It marks the ground under it, and its column is beside the tools |
| ↑ ↓, j k or 1 to 8 | Choose a tool. Its price, what it builds and its effect on safety and the outlook show before you buy |
| Enter | Use the tool |
| Space, f, n | Play or pause, fast or slow, one day on |
| o | Overlay: the weakest slab, the slab at the cursor, or none |
| u | Upkeep on or off. It flushes drains that are 50% silted up, for $50 each |
| ?, q | Instructions, where → turns to a key to the colors and marks. Quit, which asks first if a game is under way |

To see the problem, press Enter and then Space, and watch the first storm sink to the red clay. The overlay tries 680 fixed slip surfaces, each with at most one slab, and traces the weakest. Its *safety* is its grip divided by its driving weight. Below 1.00 it creeps, the poles lean and the campers won't pay. After half a metre it slides, and wrecks the tents on it.

Drains and props work at once, and wear out in four years. Roots need about three to get below a deep slab, and then last. Carting soil from a slab's head to its toe helps too.

## Upkeep
`u` turns upkeep on and off, and the top line says "Upkeep" while it's on. It starts off in every game, and switching it is free.

With upkeep on, each day ends by flushing the drains that read 50% silted up or more, for $50 each, from the lowest column to the highest. A flushed drain is as good as new. Those that you can't pay for wait until you can. Nothing is flushed on the game's last day, and props are left alone.

## The outlook
The line that starts with "Ahead" says what the next seven days will bring if you use no more tools and leave upkeep as it is. The game passes those days on a copy of the camp, so it counts wear, growth, one slide leading to another, and the flushes that you'll be able to pay for. It stops at the game's last day.

    Ahead: low 0.83, moves in 5 days, slides in 7 days, wrecks 2 tents

- **The low** is the least safety that the weakest slab will read on any of those days. The line is green if the hill holds, amber if it creeps and red if it slides.
- **The charts** of rain, pool and risk show those days, dimmed, to the right of today's bar.
- **A tent** is marked `!` if it will have a night on the move, and `X` if it will be wrecked. Its caption says when.
- **A tool's advice** gives the low without it and with it, as in "Low 0.97 → 1.03", even if you can't afford it yet. It counts any flush that the price would put off, and supposes that a tool you can't afford would leave you $0. A tree's also has "Grown", which is today's safety if every tree had its full roots.
- **The game pauses,** and says why, when a day brings movement into an outlook that had none, or a wreck into one that had no wreck. Space carries on.

## Limits of the model
The game's hill is simpler than a real one.
- **One slab to a slip surface.** Where a surface comes out of the ground and goes back in, only the stretch through its middle is weighed. The other stretches never move or show in the overlay, however steep or wet they are.
- **A thin pool counts in full.** The first millimetre of water on the clay soaks all the clay beneath it, so safety can drop sharply in one day.
- **A buried drain still works.** Covering its outlet with fill or a slide doesn't block it.
- **Only the clay that lies on the bedrock holds water.** Rain sinks through clay that was tipped, or has slid, on top of other soil.

## What's proved, and where each proof stops
- **Soil.** Digging, filling, cutting platforms and sliding keep the exact number of cells of each kind of soil, counting those carted away.
- **Tools.** A tool changes no ground, and takes away nothing built, outside its own columns. Digging and filling take or add one top cell, a platform is cut level with its lowest column, and no other tool moves soil. A tool that builds leaves a new thing of its kind at its column, and only Clear takes away a tent, a tree or a pole. Clear takes just the last thing listed at its column. That this is the newest, that the caption names it, and how far a pipe or a pile reaches, are only tested.
- **Movement.** A slab creeps or slides only when its driving weight exceeds its grip, as worked out for the hill at that moment, and if any slab in the fixed set is overloaded, something moves. A passing day changes no column outside a slab that slid and the one that it spilled onto. Each slide leaves the cells beneath it where they were, wrecks no tent that it doesn't reach, and takes just the props and drains that are in its slab. How fast a slab moves, when creep becomes a slide, and which poles lean are only tested.
- **The weakest slab.** No slab in the fixed set has less grip for its driving weight than the one that the overlay is given as the weakest. The set has only the stretch through the middle of each surface. Drawing the slab, and printing its figures and the reason for them, is only tested.
- **The outlook.** It's never out of date, and covers seven days or the rest of the game. With upkeep on or off, a passing day brings the pool, the safety, the movements and the wrecked tents that were foretold for it, and leaves the days after as they were foretold. The slabs that it says will move are those that the hill's own day moves, and the tents on the move are just the standing ones that those reach. The low is the least of its days' safeties. Finding the first day of a movement, a slide or a wreck, counting the wrecks, and all that is drawn, are only tested.
- **The advice.** If it gives a refusal, Enter changes nothing. Otherwise the low goes from the first of its two lows to the second. A refusal has figures just when the price is its only reason. "Safety", "Grown", the low with a tool that you can't afford and the printed line are only tested.
- **Pausing.** Using a tool or switching upkeep never pauses the game. A day of the clock pauses it just when a wreck is counted, or when movement or a wreck is found in an outlook that had none. Finding those is only tested.
- **Water, roots and props.** On any ground, however it has been dug or has slid, deeper pools never give a slab more grip, further trees and props never give it less, and neither changes what drives it. These proofs compare two hills. That the Tree and Prop tools weaken nothing, as when one prop replaces another, is only tested.
- **Rain.** The rain counted in is all that the weather has brought since day 0, and it equals the water in the hill plus the water counted out. It sinks one cell a day until it meets the pool, or the clay that lies on the bedrock.
- **Ways out for water.** Drains lower a pool only where a pipe runs through it, and never below that pipe. A leak takes a 25th of a pool, rounded up. A spring takes just what doesn't fit in the ground, and seepage leaves only from the last column. That a day runs each of these as often as it should, and the speed of seepage, are only tested.
- **Money.** Cash never falls below zero. Work costs exactly its price, and refused work changes nothing. Paid work never swaps a drain or a prop with 0% wear for another in the same cells. That other renewals are allowed is only tested.
- **Upkeep.** It starts off, and no day or tool switches it. Switching it changes nothing else in the camp, and nothing at all once the game is over. A day changes the cash by its takings, less exactly $50 for each drain flushed. With upkeep off, and on the last day, nothing is flushed. Otherwise a day flushes as many as it can pay for of the drains that are two years from new, lowest column first, and none that reads under 50%. A flush makes that drain new, and changes nothing else on the hill, nor the order for Clear. That a drain first reads 50% at two years, the key, the news and the top line are only tested.
- **Refusals.** Digging is refused if it would leave its column more than two cells below a neighbor, and filling if more than two above. Nothing else is called too steep. Something is in a tree's way just when a tent, a tree or a pole takes up its column or either neighbor. The hill's other refusals, and their order, are only tested.
- **Quitting.** Using a tool or passing a day leaves a game under way, unless it's over. The screen has one way to quit, apart from Ctrl-C, and it only ends such a game if the question is already open. That the question shows at each size of window, that one press of q can't both open and answer it, and that a game that's untouched or over quits at once, are only tested.
- **Rent.** Only a standing tent with no spring under any part of it is booked, and no rent comes from one that fell in the night or whose ground changed. Given the night's movements, just those campers pay whose tent no slab moved under or spilled onto. That a night of creep is passed on to this rule, and that any rent comes in at all, are only tested.

The proofs cover calls that return. Indexes and arithmetic that the compiler doesn't prove safe are checked at run time.

## What's only tested
Several of these use three whole games with earthworks, trees, props, drains and slides, from src/samples.tests.
- Where each slab lies, and the forces on it, against a calculation by hand and the textbook method of slices.
- Each day's pools, and the water lost by each way out, against a plain model.
- Creep, slides, the poles' lean and the healing of a slip surface, against a plain model.
- Each day's flushes, their bill and their news, against a plain model.
- That water running out of a cut hill shows as a spring, and that a drain is shown flowing just when it takes water.
- That standing tents stay level, how drains, roots and props age, the bookings, and that careful play beats greedy play.
- The screen, which is read back and compared with the hill: the traced slab and its figures, the charts, the soil, water, roots, props and pipes in each cell, the poles' lean, waterlogged tents, the cursor and the marks. Captions and marks hide no soil or news.
- That looking ahead changes nothing, by playing the same moves with the screen and without it.
- The keys, Ctrl-C, and that the same seed and moves give the same six years, whether they're stepped by hand, run by the clock or played with no screen. The compiler also keeps the game's rules from reading a clock or unseeded random numbers.
