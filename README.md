# The Creeping Campsite

Drain, plant and prop up a hillside campground, where last week's rain can set the ground sliding long after the sky clears. You have six years of ever larger storms to save all that you can.

    stet build
    tmp/main             # a random hill
    tmp/main --seed 2    # hill 2, with the same weather every time

It needs a color terminal of at least 80 by 24, and doubles its picture from 160 by 40. A game takes about five minutes of running time, and isn't saved.

| Key | Does |
|-|-|
| ← → or h l | Move the cursor. With Shift, in strides |
| ↑ ↓, j k or 1 to 8 | Choose a tool. Its price, its outline and its effect on safety show before you buy |
| Enter | Use the tool |
| Space, f, n | Play or pause, fast or slow, one day on |
| o | Overlay: the weakest slab, the slab at the cursor, or none |
| ?, q | Instructions, quit |

To see the problem, press Enter and then Space, and watch the first storm sink to the red clay. The overlay traces the weakest slab above 680 fixed slip surfaces. Its *safety* is its grip divided by its driving weight. Below 1.00 it creeps, the poles lean and the campers won't pay. After half a metre it slides, and wrecks the tents on it.

Drains and props work at once, and wear out in four years. Roots need about three to get below a deep slab, and then last. Carting soil from a slab's head to its toe helps too.

## What's proved
- Digging, filling, cutting platforms and sliding keep the exact number of cells of each kind of soil, counting those carted away.
- A slab creeps or slides only when its driving weight exceeds its grip, as worked out for the hill at that moment. A passing day changes no column outside such a slab and the one that it spills onto, and if any slab is overloaded, something moves.
- No slab in the fixed set has less safety, to a thousandth, than the one that is picked as the weakest.
- Water only takes friction away from a slab's slices, and roots and props only add grip. Draining a column never raises its pool. The rain in the hill and the rain counted out of it add up to the rain counted in.
- Cash never falls below zero. Work costs exactly its price, and refused work changes nothing.

## What's only tested
- The forces themselves, against a calculation by hand and the textbook method of slices.
- That the cells beneath a sliding slab stay put, and that standing tents stay level.
- The rain's delay, the drains, roots, props and campers, and that careful play beats greedy play.
- The screen and its keys, and that the same seed and moves give the same game.

Indexes and arithmetic that the compiler doesn't prove safe are checked at run time.
