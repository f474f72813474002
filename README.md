# The Creeping Campsite

This is a terminal game in which you drain, plant and prop up a hillside campground, where last week's rain can set the ground sliding long after the sky clears.

You start with $700, and your goal is to save all that you can in six years of ever larger storms. Campers pay rent for your tents, but nobody pays for a night on moving ground. At the end, a guidebook ranks the campsite by your savings alone. A game takes about five minutes of running time, and it isn't saved.

## Your first game
You need a color terminal of at least 80 columns by 24 rows. From 160 by 40, the picture is twice as large.

    stet build
    tmp/main --seed 2

That starts hill 2, which has the same weather every time. Without `--seed`, you get a random hill.

1. Press **Enter** to close the instructions. The game is paused on "Year 1, spring 1", and you have $700.
2. Press **Space** to start the clock. Three days later the game pauses by itself, on "Year 1, spring 4" with $715, and says "Paused: the ground will soon move." The rain is still sinking toward the red clay. Both tents are marked `!`, and the outlook reads "Ahead: low 0.97, moves in 7 days". That figure is the hill's safety, and below 1.00 the ground moves.
3. Press **2** to choose the drain.
4. Press **Shift and →** three times, and then **→** three times. The cursor is at "Column 64", and the advice on the last line ends with "Low 0.97 → 1.03". So a drain here would hold the hill.
5. Press **Enter** to buy it, which leaves you $465. The marks go, and the outlook reads "Ahead: low 1.03, holds".
6. Press **Space** to carry on. Pitch more tents as you can afford them, and look for a remedy whenever the game pauses.

## The tools
| Key | Tool | Price | What it does |
|-|-|-|-|
| 1 | Tent | $120 | It cuts a level platform for a tent, which earns more the higher it is. |
| 2 | Drain | $250 | It takes water out of the hill at once, and silts up over four years. |
| 3 | Tree | $40 | Its roots need about three years to get below a deep slab, and then they last. |
| 4 | Prop | $400 | It pins the slabs that it passes through at once, and rots over four years. |
| 5 | Pole | $5 | It leans as the ground creeps. |
| 6 | Dig | $10 | It carts away one cell of soil, which helps at a slab's head. |
| 7 | Fill | $10 | It brings back one cell, which helps on a slab's toe. |
| 8 | Clear | Free | It takes away the newest thing at the cursor, with no refund. |

## The keys
| Key | What it does |
|-|-|
| ← → or h l | These move the cursor, which marks the ground under it. With Shift, it moves six columns. |
| ↑ ↓, j k or 1 to 8 | These choose a tool. You see its price, a sketch and its effect before you buy. |
| Enter | This uses the tool at the cursor. |
| Space, f, n | Space plays or pauses, f switches between fast and slow, and n passes one day. |
| o | This switches the overlay between the weakest slab, the weakest under the cursor, and none. |
| u | This turns upkeep on or off. |
| ? | This opens the instructions, where → turns to a key to the colors and marks. |
| q | This quits, and asks first if a game is under way. |
| r, a | Once the six years are over, r replays the hill and a tries the next one. |

## The finer points
### Safety
The game tries 680 fixed slip surfaces. The earth above one is a *slab*, and the overlay traces the weakest. A slab's *safety* is its grip divided by its driving weight. Below 1.00 it creeps, the poles lean and the campers won't pay. After half a metre it slides and wrecks the tents on it, and the news counts any drains, props, trees and poles that it destroys.

### The outlook
The line that starts with "Ahead" says what the next seven days will bring if you use no more tools and leave upkeep as it is. The game passes those days on a copy of the camp, so it counts rain, wear, growth, one slide leading to another, and the flushes that you'll be able to pay for. It stops at the game's last day.

    Ahead: low 0.83, moves in 5 days, slides in 7 days, wrecks 2 tents

- **The low** is the least safety that the weakest slab will read on any of those days. The line is green if the hill holds, amber if it creeps and red if it slides.
- **The charts** of rain, pool and risk show those days, dimmed, to the right of today's bar. Each day has the same place in all three.
- **A tent** is marked `!` if it will have a night on the move, and `X` if it will be wrecked. Its caption says when.
- **A tool's advice** gives the low without it and with it, as in "Low 0.97 → 1.03", even if you can't afford it yet. If you can afford it, that counts any flush that the price would put off. If you can't, it supposes that the tool is built and that you keep your cash. A tree's also has "Grown", which is today's safety if every tree had its full roots. A tent's, a drain's or a prop's ends with "Lost in 3 days" if a slide would take it then.
- **The game pauses,** and says why, when a day brings movement into an outlook that had none, or a wreck into one that had no wreck. Space carries on.

### Upkeep
Upkeep starts off in every game, and switching it is free. While it's on, the top line says "Upkeep", and each day but the game's last ends by flushing the drains that read 50% silted up or more. A flush costs $50, and makes a drain as good as new. They go from the lowest column to the highest, and those that you can't pay for wait until you can. Upkeep doesn't mend props.

## Limits
The game's hill is simpler than a real one.
- **A slip surface has one slab.** Where a surface comes out of the ground and goes back in, only the stretch through its middle is weighed. The other stretches never move or show in the overlay, however steep or wet they are.
- **A thin pool counts in full.** The first millimetre of water on the clay soaks all the clay beneath it, so safety can drop sharply in one day.
- **A buried drain still works.** Covering its outlet with fill or a slide doesn't block it.
- **Only the clay that lies on the bedrock holds water.** Rain sinks through clay that was tipped, or has slid, on top of other soil.
- **Roots are counted from the surface as it is now.** So digging beside a tree sends them deeper at once.

The game is best with 256 colors or more, since at 16 the topsoil and the clay share one red.

## What's proved
These rules are proved for every game. The proofs are about the game behind the screen, and take a slab's weight and grip as the game works them out. They don't rule out a crash.
- **Soil.** Digging, filling and sliding keep the exact number of cells of each kind, counting those carted away.
- **Movement.** A slab moves only if its driving weight exceeds its grip, and if any slab's does, something moves. A day changes the ground only where a slab slid or spilled.
- **The overlay.** No slab is closer to slipping than the one that it picks as the weakest, on the whole hill or under the cursor.
- **Water.** Every drop of rain is still in the hill, or was counted on its way out.
- **Grip.** On the same ground, deeper pools never give a slab more grip, and extra trees and props never give it less.
- **Money.** Cash never falls below zero. Work costs exactly its price, and refused work changes nothing. A night brings in no more than the $1 that walkers pay and the rent of the booked tents that still stand on unchanged ground.
- **Upkeep.** It flushes only while it's on, at exactly $50 a drain, and never a drain that reads under 50%.
- **The outlook.** If you use no tool and leave upkeep as it is, each day brings just the pool, the safety, the movements and the losses that were foretold for it.
- **The advice.** Buying brings the low that it gave. If you buy a tent, a drain or a prop and leave things be, its column has one until just the day that the advice gave, or all through the outlook if it gave none.
- **Quitting.** Apart from Ctrl-C or a signal, a game that is under way can only be quit while the question is open.

`stet prove --list-claims` lists the exact claims, along with finer ones on slides, water, building and refusals.

## What's only tested
- The keys, the clock and all that is drawn or printed are tested by playing the game and reading the screen back. That includes the news, the charts, the marks, the overlay's reasons and the first game above.
- A slab's place, weight and grip are compared with a calculation by hand and with the textbook method of slices.
- How much water goes each way, how fast a slab creeps and when it slides are compared with plain models.
- Tests cover who books a tent, that a night of creep goes unpaid, how drains, props and roots age, how far they reach, and most refusals.
- Tests cover finding the outlook's first movement, slide and wreck, and so the days on which the game pauses. They also cover "Safety" and "Grown", and that what's lost is the very thing that you bought.
- Whole games show that the same seed and moves give the same six years, with the screen or without it, and that four of them end as they were recorded.

`stet prove --thorough` checks the proofs, and `stet test --thorough --scripts` runs the tests.
