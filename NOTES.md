# Notes

## Open questions
None.

## Rules that must always hold
1. No soil appears or vanishes. What is in the hill and what was carted away always add up to what I started with.
2. The ground only creeps or slides when a slab's driving weight exceeds its grip, and then only that slab moves. Creep is movement too, so a slab that holds doesn't move at all.
3. The overlay tells the truth: no slab in the fixed set is closer to slipping than the one that it calls the weakest, and no slab under the cursor is closer to slipping than the one that "Slab at the cursor" shows.
4. Rain takes days to reach the clay, and every drop is accounted for. Water never strengthens the ground, roots and props never weaken it, and a drain only takes water out.
5. I never pay for work that is refused, or to swap a drain or a prop that is as good as new for the same again. I never spend money that I don't have.
6. The same seed and the same moves give the same game.
7. Nobody pays for a night on the move: one in which a slab crept or slid under any part of their tent, or spilled onto it. Everyone else who stayed pays.
8. One press of q never ends a game that is under way.
9. The outlook is never wrong. If I use no tool and leave upkeep as it is, just what it foretold happens, on those days and to those tents. If I buy, the low becomes the one that the advice showed. A tent, a drain or a prop that I then leave be is lost on just the day that its advice gave, and outlasts the outlook if it gave none.
10. Looking ahead changes nothing: not the hill, the weather or the money.
11. A day costs money only while upkeep is on. It then costs exactly $50 for each drain that it flushes, and flushes none that reads under 50%.

## Other rules
These are the ones that neither SPEC.md nor README.md gives.

### The hill
- A cell is half a metre square, and a year has four seasons of 28 days. Each game opens with a storm that is sized to start that hill creeping.
- Slabs only move downhill, to the right. A slip surface has no slab if its middle is in the air, or if the stretch through its middle meets the bedrock or never comes back out of the ground.
- A slab creeps from 1 cm to 50 cm a day, faster the more grip it lacks. It shifts by one column once its columns have crept half a metre on average, and at most once a day. Its top cells then tumble to even out spikes, and its surface loses a fifth of its friction, which comes back over 20 days.
- A slide carries trees and poles along, sets a tree back by half its age, and buries one that is just below its toe. It snaps the props in it and the drains that run through it.
- A pole leans a degree for each centimetre that it creeps, rounded up, to at most 60°. The picture shows even the slightest lean.
- Rain sinks one cell a day until it meets the pool or the clay, and keeps its depth below the surface when a column is dug, filled or slides. A fixed share of each pool leaks through the clay, and water seeps out only at the foot of the hill.
- A spring is where the pool has reached the surface. On bare clay or rock, it's wherever any water has run off that day.

### Tools and money
- A platform is cut down to the lowest of its five columns. Digging and filling stop at a step of two cells, and can't be done under a tent, a tree or a pole. Filling brings back the cell that was carted away last.
- In each column that its pipe runs through, a drain takes a quarter of the water above it each day when new, and less as it silts up. It's drawn flowing just when there is water that it can still take.
- A new drain or prop replaces one in the same column, and the new prop goes at least as deep as the old. It's refused if the old one reads 0% silted up or rotten and the new one would take up exactly the same cells. Any other reason to refuse it comes first.
- A tree needs its own column and both neighbors clear of tents, trees and poles, and then takes up all three. Overlapping roots count once.
- The caption names the newest thing at the cursor, which is the one that Clear takes.
- Bookings follow the season and the camp's reputation, which quiet nights raise, and which creep and wrecks lower. Nobody books a waterlogged tent, which is one with a spring under any part of it. Walkers pay $1 a day, so a camp can always recover.
- Upkeep flushes at the end of a day, after any slide and the takings, and never at the press of u, which does nothing once the game is over. A flushed drain keeps its cells and its place in Clear's order. The "+$" figure is the takings alone, before any flush.

### The screen
- A slab is under the cursor if it includes the cursor's column, anywhere from its head to its toe. "Slab at the cursor" reads "none" only if there's no such slab.
- The overlay gives one of four reasons. A base is "nearly dry" if its slab is holding, a slide has taken under 5% of its friction, and water takes under 5% of the soil's own grip, which leaves out roots and props. A slab is "too steep" if water and a slide have each taken under 5%, and it would be moving, or close, just the same without either. Otherwise the overlay blames whichever of the two has cost more grip. Water's figure is then a share of the whole grip, so it can be under 5%.
- A day's news has its movement first, then what its slides destroyed, and then its flushes, as one item each. Losses are red, and count drains, props, trees and poles in that order, leaving out kinds with none: "Lost: 2 drains, 1 tree." The last three items show, each for six days.
- The outlook starts with tomorrow, and a finished game has none. Its low is read at the end of each day, and a slide can leave the hill safer than it found it, so an outlook can have a slide and a low above 1.00.
- A standing tent at risk is marked whether it's booked or not. Its mark and its caption give a wreck if there will be one, and otherwise its first night on the move.
- The advice gives "Safety" only if the tool changes it, and follows a refusal with figures only if the price is the one reason for it. A warning of a loss doesn't stop me from buying. The figures always show whole. When the line wouldn't fit, the description is shortened, or "You can't afford that yet." becomes "Can't afford." If that's still too long, just the price and the figures show.
- Text in the picture goes on the bedrock, apart from the news. A tent's mark is just above it, or lower down if the news is there. On ground that has been raised right up behind the news, the news covers both tent and mark.
- The top line closes up its gaps if "Upkeep" and a long hill number wouldn't both fit.

### Pausing and quitting
- Only a passing day pauses the game by itself: when it wrecks a tent, or brings movement or a wreck into an outlook that had none just before. So a danger that a tool or a switch of upkeep brought doesn't pause it, even on the next day. The reason shows after n too, and is the wreck if both dangers are new. It stays until Space, the next day, or a tool or a switch that takes that danger out of the outlook.
- A game is under way once a day has passed or any tool has been used, even a free one, and until the six years are over. A refusal doesn't count, and nor does switching upkeep. In such a game q asks first, in plain text if the window is too small for the hill, and the question stays open through a resize. A second q quits, and Enter, Esc or Space stays. Any other game quits at once, and Ctrl-C always does.
