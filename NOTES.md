# Notes

## Open questions
None.

## Rules that must always hold
1. No soil appears or vanishes. What is in the hill and what was carted away always add up to what I started with.
2. The ground only creeps or slides when a slab's driving weight exceeds its grip, and then only that slab moves. Creep is movement too, so a slab that holds doesn't move at all.
3. The overlay tells the truth: no slab in the fixed set is closer to slipping than the one that it calls the weakest, and no slab under the cursor is closer to slipping than the one that "Slab at the cursor" shows.
4. Rain takes days to reach the clay, and every drop is accounted for. Water never strengthens the ground, roots and props never weaken it, and a drain only takes water out.
5. I never pay for work that is refused, or to swap a drain or a prop that is as good as new for the same again. I never spend money that I don't have.
6. The same seed and the same moves give the same game.
7. Nobody pays for a night on the move: one in which a slab crept or slid under any part of their tent, or spilled onto it. Everyone else who stayed pays.
8. One press of q never ends a game that is under way.
9. The outlook is never wrong. If I use no tool and leave upkeep as it is, just what it foretold happens, on those days and to those tents. If I buy, the low becomes the one that the advice showed. A tent, a drain or a prop that I then leave be is lost on just the day that its advice gave, and outlasts the outlook if it gave none.
10. Looking ahead changes nothing: not the hill, the weather or the money.
11. Upkeep costs exactly $50 for each drain that it flushes, and flushes none that reads under 50%.
12. While upkeep is off, a passing day flushes nothing and costs nothing.

## Other rules
- A cell is half a metre square, and a year has four seasons of 28 days.
- Slabs only move downhill, to the right. Each slip surface carries one slab, the buried stretch through its middle, and its other stretches are outside the fixed set. It has none if its middle is in the air, or if that stretch meets the bedrock or never comes back out of the ground.
- A slab creeps from 1 cm to 50 cm a day, faster the more grip it lacks. It shifts by one column once its columns have crept half a metre on average, and at most once a day. Its top cells then tumble to even out spikes, and its surface loses a fifth of its friction, which comes back over 20 days.
- A slide carries trees and poles along, sets a tree back by half its age, and buries one that is just below its toe. It snaps the props in it and the drains that run through it. Losing a tent pauses the game.
- When a day's slides destroy drains, props, trees or poles, one more item of news counts them in that order, and leaves out kinds with none: "Lost: 2 drains, 1 tree." It's red, and comes just after the slide's news. It's no reason to pause.
- A pole leans a degree for each centimetre that it creeps, rounded up, to at most 60°. The picture shows even the slightest lean.
- A slab is under the cursor if it includes the cursor's column, anywhere from its head to its toe. "Slab at the cursor" reads "none" only if there's no such slab.
- The overlay blames water or a recent slide, whichever has cost the slab more grip. It says "too steep" only if the slab would be moving, or close, just the same without either.
- A base is "nearly dry" only if its slab is holding, a slide has taken under 5% of its friction, and water takes under 5% of the soil's own grip, which leaves out roots and props. When water is blamed, its figure is a share of the whole grip, so it can be under 5%.
- Each game opens with a storm that is sized to start that hill creeping. The seven-day forecast is always right.
- A platform is cut down to the lowest of its five columns. Digging and filling stop at a step of two cells, and can't be done under a tent, a tree or a pole. Filling brings back the cell that was carted away last.
- Only the clay that lies on the bedrock holds water. A thin pool counts in full: its first millimetre puts all the clay beneath it under water.
- Rain that is still sinking keeps its depth below the surface when a column is dug, filled or slides.
- A drain takes a quarter of the water above it each day when new, and less as it silts up. It works on when its outlet is buried. It's drawn flowing just when there is water that it can still take.
- A new drain or prop replaces one in the same column, and the new prop goes at least as deep as the old. It's refused if the old one reads 0% silted up or rotten and the new one would take up exactly the same cells. Any other reason to refuse it comes first.
- Upkeep starts off in every game, a replay too. Switching it is free, flushes nothing by itself, and does nothing once the game is over.
- With upkeep on, each day but the game's last ends by flushing the drains that read 50% silted up or more, after any slide and the takings. They go from the lowest column to the highest, and those that I can't pay for wait. Props are left alone.
- A flushed drain is as good as new. It keeps its cells, and doesn't become the newest thing for Clear.
- A day's flushes are one item of news, after its other news. The "+$" figure is the takings alone.
- The top line closes up its gaps if "Upkeep" and a long hill number wouldn't both fit.
- Clear takes the thing that the caption names, which is the newest at that column.
- A tree needs its own column and both neighbors clear of tents, trees and poles, and then takes up all three. Overlapping roots count once.
- Rent rises with a tent's height. Bookings follow the season and the camp's reputation, which quiet nights raise, and which creep and wrecks lower. Nobody books a waterlogged tent, which is one with a spring under any part of it.
- A spring is where the pool has reached the surface. On bare clay or rock, it's wherever any water has run off that day.
- The goal is to save all that you can, from $700. The game ends after six years, and the final rank depends only on the savings.
- A tent costs $120, a drain $250, a tree $40, a prop $400 and a pole $5. Digging or filling a cell costs $10, and Clear is free.
- Walkers pay $1 a day, so a camp can always recover.
- A game is under way once a day has passed or any tool has been used, even a free one, and until the six years are over. A refusal doesn't count, and nor does switching upkeep.
- While a game is under way, q asks first at any size of window, in plain text if it's too small for the hill. A second q quits, and Enter, Esc or Space stays. The question stays open through a resize. A game that is untouched or over quits at once, and Ctrl-C always does.
- The outlook covers the seven days from tomorrow, as they'll be if no more tools are used and upkeep stays as it is. It counts each flush on the day that I'll be able to pay for it. It stops at the game's last day, and a finished game has none. Every day, every tool and every switch of upkeep updates it.
- The low is the least safety that the weakest slab will read at the end of any of those days. A slide can leave the hill safer than it found it, so an outlook can have a slide and a low above 1.00.
- A standing tent is marked if it will have a night on the move, booked or not. Its mark and its caption give a wreck if there will be one, and otherwise its first such night.
- Every tool's advice gives the low without and with it, and Tree's also gives today's safety with every tree full grown. For a tool that I can afford, the low with it counts any flush that its price would put off. For one that I can't, the advice supposes that it's built and that I keep the cash that I have. "Safety" shows only if the tool changes it. A refusal has figures only if the price is the one reason for it.
- Whenever the advice gives a low, it ends with "Lost tomorrow" or "Lost in 3 days" if a slide in the outlook would wreck the new tent, or break the new drain or prop. I can still buy it. Trees and poles get no such warning.
- The advice's figures always show whole. When the line wouldn't fit, the description is shortened, or "You can't afford that yet." becomes "Can't afford." If that's still too long, just the price and the figures show.
- A passing day pauses the game if it brings movement into an outlook that had none just before, or a wreck into one that had none. If it brings both, the wreck is the reason given. A tool, a switch of upkeep or a flush never pauses the game, and nor does the next day for a danger that a tool or a switch brought.
- The reason for such a pause shows after n too. It stays until Space, the next day, or a tool or a switch of upkeep that takes that danger out of the outlook.
- Text in the picture goes on the bedrock, apart from the news. A tent's mark is just above it, or lower down if the news is there. On ground that has been raised right up behind the news, the news covers both tent and mark.
