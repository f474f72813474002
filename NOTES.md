# Notes

## Open questions
- SPEC.md has campers creeping downhill, and also says that a slab moves only when its driving weight exceeds its grip. Creep is taken to be movement too: a slab that is barely overloaded creeps by centimetres, and one that holds doesn't move at all.
- SPEC.md gives no goal, prices or ending, so those are this program's own.

## Rules that must always hold
1. No soil appears or vanishes. What is in the hill and what was carted away always add up to what I started with.
2. The ground only creeps or slides when a slab's driving weight exceeds its grip, and then only that slab moves.
3. The overlay tells the truth: no slab in the fixed set is closer to slipping than the one that it calls the weakest.
4. Rain takes days to reach the clay, and every drop is accounted for. Water never strengthens the ground, roots and props never weaken it, and a drain only takes water out.
5. I never pay for work that is refused, and never spend money that I don't have.
6. The same seed and the same moves give the same game.
7. Nobody pays for a night on the move: one in which a slab crept or slid under any part of their tent, or spilled onto it. Everyone else who stayed pays.

## Other rules
- A cell is half a metre square, and a year has four seasons of 28 days.
- Slabs only move downhill, to the right. A surface that meets the bedrock, or never comes back out of the ground, has no slab.
- A slab shifts by at most one column a day. Its top cells then tumble to even out spikes, and its surface loses a fifth of its friction, which comes back over 20 days.
- A slide carries trees and poles along, sets a tree back by half its age, and buries one that is just below its toe. It snaps the props in it and the drains that run through it. Losing a tent pauses the game.
- A pole leans a degree for each centimetre that it creeps, rounded up, to at most 60°. The picture shows even the slightest lean.
- The overlay blames water or a recent slide, whichever has cost the slab more grip. It says "too steep" only if the slab would be moving, or close, just the same without either.
- Each game opens with a storm that is sized to start that hill creeping. The seven-day forecast is always right.
- A platform is cut down to the lowest of its five columns. Digging and filling stop at a step of two cells, and can't be done under a tent, a tree or a pole. Filling brings back the cell that was carted away last.
- A new drain or prop replaces one in the same column, and the new prop goes at least as deep as the old. Overlapping roots count once.
- Rent rises with a tent's height. Bookings follow the season and the camp's reputation, which quiet nights raise, and which creep and wrecks lower. Nobody books a waterlogged tent, which is one with a spring under any part of it.
- A spring is where the pool has reached the surface. On bare clay or rock, it's wherever any water has run off that day.
- Walkers pay $1 a day, so a camp can always recover. The final rank depends only on the savings.
