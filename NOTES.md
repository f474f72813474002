# Notes

## Open questions
- SPEC.md has campers creeping downhill, and also says that a slab moves only when its driving weight exceeds its grip. Creep is taken to be movement too: a slab that is barely overloaded creeps by centimetres, and one that holds doesn't move at all.
- SPEC.md gives no goal, prices or ending, so those are this program's own.

## Rules that must always hold
1. No soil appears or vanishes. What is in the hill and what was carted away always add up to what I started with.
2. The ground only creeps or slides when a slab's driving weight exceeds its grip, and then only that slab moves.
3. The overlay tells the truth: no slab in the fixed set is closer to slipping than the one that it calls the weakest.
4. Rain takes days to reach the clay, and every drop is accounted for. Water never strengthens the ground, and drains, roots and props never weaken it.
5. I never pay for work that is refused, and never spend money that I don't have.
6. The same seed and the same moves give the same game.
