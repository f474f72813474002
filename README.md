# The Creeping Campsite

Drain, plant and prop up a hillside campground, where last week's rain can set the ground sliding long after the sky clears. You have six years of ever larger storms to save all that you can.

    stet build
    tmp/main             # a random hill
    tmp/main --seed 2    # hill 2, with the same weather every time

It needs a color terminal of at least 80 by 24, and doubles its picture from 160 by 40. A game takes about five minutes of running time, and isn't saved.

| Key | Does |
|-|-|
| ← → or h l | Move the cursor. With Shift, in strides. It marks the ground under it, and its column is beside the tools |
| ↑ ↓, j k or 1 to 8 | Choose a tool. Its price, what it builds and its effect on safety and the outlook show before you buy |
| Enter | Use the tool |
| Space, f, n | Play or pause, fast or slow, one day on |
| o | Overlay: the weakest slab, the weakest under the cursor, or none |
| u | Upkeep on or off. It flushes drains that are 50% silted up, for $50 each |
| ?, q | Instructions, where → turns to a key to the colors and marks. Quit, which asks first if a game is under way |

To see the problem, press Enter and then Space, and watch the first storm sink to the red clay. The overlay tries 680 fixed slip surfaces, each with at most one slab, and traces the weakest. Its *safety* is its grip divided by its driving weight. Below 1.00 it creeps, the poles lean and the campers won't pay. After half a metre it slides, and wrecks the tents on it. The news also counts any drains, props, trees and poles that it destroys.

Drains and props work at once, and wear out in four years. Roots need about three to get below a deep slab, and then last. Carting soil from a slab's head to its toe helps too.

## Upkeep
`u` turns upkeep on and off, and the top line says "Upkeep" while it's on. It starts off in every game, and switching it is free.

With upkeep on, each day ends by flushing the drains that read 50% silted up or more, for $50 each, from the lowest column to the highest. A flushed drain is as good as new. Those that you can't pay for wait until you can. Nothing is flushed on the game's last day, and props are left alone.

## The outlook
The line that starts with "Ahead" says what the next seven days will bring if you use no more tools and leave upkeep as it is. The game passes those days on a copy of the camp, so it counts wear, growth, one slide leading to another, and the flushes that you'll be able to pay for. It stops at the game's last day.

    Ahead: low 0.83, moves in 5 days, slides in 7 days, wrecks 2 tents

- **The low** is the least safety that the weakest slab will read on any of those days. The line is green if the hill holds, amber if it creeps and red if it slides.
- **The charts** of rain, pool and risk show those days, dimmed, to the right of today's bar. Each day has the same place in all three.
- **A tent** is marked `!` if it will have a night on the move, and `X` if it will be wrecked. Its caption says when.
- **A tool's advice** gives the low without it and with it, as in "Low 0.97 → 1.03", even if you can't afford it yet. If you can afford it, that counts any flush that the price would put off. If you can't, it supposes that the tool is built and that you keep your cash. A tree's also has "Grown", which is today's safety if every tree had its full roots. A tent's, a drain's or a prop's ends with "Lost in 3 days" if a slide would take it then.
- **The game pauses,** and says why, when a day brings movement into an outlook that had none, or a wreck into one that had no wreck. Space carries on.

## Limits of the model
The game's hill is simpler than a real one.
- **One slab to a slip surface.** Where a surface comes out of the ground and goes back in, only the stretch through its middle is weighed. The other stretches never move or show in the overlay, however steep or wet they are.
- **A thin pool counts in full.** The first millimetre of water on the clay soaks all the clay beneath it, so safety can drop sharply in one day.
- **A buried drain still works.** Covering its outlet with fill or a slide doesn't block it.
- **Only the clay that lies on the bedrock holds water.** Rain sinks through clay that was tipped, or has slid, on top of other soil.

## What's proved, and where each proof stops
Three gaps apply to all of these rules.
- The proofs are about the game behind the screen. The keys, the clock and all that is drawn or printed are only tested.
- They take a slab's driving weight and grip as the game works them out. That those figures are right is only tested.
- They don't rule out a crash. Indexes and arithmetic that aren't proved safe are checked as the game runs.

### The hill
- **Soil.** Digging, filling, cutting platforms and sliding keep the exact number of cells of each kind of soil, counting those carted away.
- **Movement.** A slab creeps or slides only when its driving weight exceeds its grip. If that's so for any slab in the fixed set, something moves. How fast it moves, when creep becomes a slide, and which poles lean are only tested.
- **Slides.** A day changes the ground only where a slab slid or spilled. A slide leaves the cells beneath it in place, wrecks no tent that it doesn't reach, and breaks just the props and drains that are in its slab.
- **The weakest slab.** No slab in the fixed set is closer to slipping than the one that the overlay calls the weakest.
- **The slab at the cursor.** It includes the cursor's column, and no slab that does is closer to slipping. There's none only if no slab does.
- **Water, roots and props.** On the same ground, deeper pools never give a slab more grip, and extra trees and props never give it less. None of them changes its driving weight. That the Tree and Prop tools weaken nothing, as when one prop replaces another, is only tested.
- **Rain.** Every drop that has fallen is still in the hill, or was counted on its way out. Rain sinks one cell a day until it meets the pool, or the clay that lies on the bedrock.
- **Ways out for water.** A drain lowers a pool only where its pipe runs through it, and never below the pipe. A leak through the clay takes a fixed share of a pool, and a spring takes just what doesn't fit in the ground. Water seeps out only at the foot of the hill. How much leaves by each way in a day is only tested.

### Tools and money
- **Money.** Cash never falls below zero. Work costs exactly its price, and refused work changes nothing. You never pay to swap a drain or a prop with 0% wear for another in the same cells. That other renewals are allowed is only tested.
- **Earthworks.** Digging takes one top cell, and filling adds one. A tent's platform is cut level with its lowest column. No tool moves any other soil.
- **Building.** A tool that builds leaves a new thing of its kind at its column. It takes away no tent, tree or pole, and nothing outside its own columns. How far a drain or a prop reaches is only tested.
- **Clear.** It takes away just one thing, at its column. That this is the newest thing there is only tested.
- **Refusals.** Digging is refused if it would leave its column more than two cells below a neighbor, and filling if more than two above. Nothing else is refused as too steep. Something is in a tree's way just when a tent, a tree or a pole takes up its column or either neighbor. The other refusals, and their order, are only tested.
- **Rent.** Only a standing tent with no spring under it is booked. A night brings in no more than the walkers' fee and the rent of the booked tents that still stand on unchanged ground. Campers pay unless a slab moved under their tent or spilled onto it, but that a night of creep counts for this is only tested. So are finding the springs, and that anyone books at all.
- **Upkeep's switch.** It starts off, and no day or tool switches it. Switching it changes nothing else in the camp, and nothing at all once the game is over. That it's off again in a replay, or on the next hill, is only tested.
- **Flushing.** With upkeep on, each day but the last flushes the drains that are two years or more from new, lowest column first, as far as the cash and the day's takings go. Nothing else is flushed, and never a drain that reads under 50%. Each flush costs exactly $50, makes that drain new, and changes nothing else on the hill. That a drain first reads 50% at two years is only tested.

### Warnings
- **The outlook.** It's never out of date, and covers seven days or the rest of the game. If you use no tool and leave upkeep as it is, each day brings just the pool, the safety, the movements and the wrecks that were foretold. The tents that it has on the move are just those that the moving slabs reach, and the low is the least safety of its days. Picking out the first day of a movement, a slide or a wreck, and counting the wrecks, are only tested.
- **The advice.** If it gives a refusal, using the tool changes nothing. Otherwise, buying brings the low that it showed. A refusal has figures just when the price is its only reason, and its low is then that of the same camp, with the same cash, and the tool's work done. "Safety" and "Grown" are only tested.
- **"Lost in 3 days".** If you buy a tent, a drain or a prop and then leave things be, its column has one until just the day that the advice gave. If it gave none, the column has one for the whole outlook. That this is the very one that you bought is only tested.
- **Pausing.** Using a tool or switching upkeep never pauses the game. While it runs, a day pauses it just when a tent is wrecked, or when it brings movement or a wreck into an outlook that had none. Noticing those things is only tested.
- **Quitting.** Once you've used a tool or passed a day, the game is under way, unless it's over. Apart from Ctrl-C, such a game can only be quit while the question is open. That the question shows in any window, that one press of q can't both open and answer it, and that other games quit at once, are only tested.

## What's only tested
Several of these use three whole games with earthworks, trees, props, drains and slides, from src/samples.tests.
- Where each slab lies, and the forces on it, against a calculation by hand and the textbook method of slices.
- Each day's pools, and the water lost by each way out, against a plain model.
- Creep, slides, the poles' lean and the healing of a slip surface, against a plain model.
- Each day's flushes, their bill and their news, against a plain model.
- The news of what slides destroy, against a count of each kind of thing before and after.
- The overlay's reasons, against the same slab when it's dried, healed, or has no roots or props.
- That water running out of a cut hill shows as a spring, and that a drain is shown flowing just when it takes water.
- That standing tents stay level, how drains, roots and props age, the bookings, and that careful play beats greedy play.
- The screen, which is read back and compared with the hill: the traced slab and its figures, the charts, the soil, water, roots, props and pipes in each cell, the poles' lean, waterlogged tents, the cursor and the marks. Captions and marks hide no soil or news, and the advice's figures show whole.
- That looking ahead changes nothing, by playing the same moves with the screen and without it.
- That four whole games end with the hill and the money that were recorded for them.
- The keys, Ctrl-C, and that the same seed and moves give the same six years, whether they're stepped by hand, run by the clock or played with no screen. The compiler also keeps the game's rules from reading a clock or unseeded random numbers.
