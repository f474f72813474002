# Reviews

## 2027-01-08, at 37fb936

### Bugs
**1. From 160 by 40 up, the Pool and Risk charts don't line up with Rain for a game's first 21 days.**
- **Input:** in a terminal of 160 by 40, run `tmp/main --seed 2`, press Enter, and then `n` 8 times.
- **Right answer:** each day is in the same place in all three charts, with one bar for today down all three, as at 80 by 24. README.md has the days to come "to the right of today's bar", and the charts are there to show the danger lagging behind the rain.
- **What it did:** Pool and Risk are drawn 13 columns too far left. So the pool seems to fill, and the risk to start rising, before any rain has fallen. The risk for the days to come lies under Rain's days past.

      Rain                           ▅▅████▅▅        │          ▂▂
      Pool                    ▁▁▁▁▂▂▂▂▃▃│▅▅▆▆▆▆▆▆▅▅▅▅▅▅
      Risk                        ▁▁▃▃▅▅│▇▇████████████

  They're 21 columns out on spring 1, 1 out on spring 21, and right from spring 22. That covers the whole opening storm, which README.md tells a new player to watch.

### For the owner to decide
Both of these are as NOTES.md says, but could cost a player something. For each, start `--seed 2`, buy a drain at 64, and press `n` 332 times.
- **Turning upkeep off can let the hill move with no pause.** Press `u`, and the outlook reads "low 1.02, holds". Press Space and `u`. The clock runs on into the creep seven days later, and never pauses. The Ahead line does show it, but those days take under three seconds. Should the next day pause, if `u` has brought a danger into the outlook?
- **A harmless tool that you can't afford can look harmful.** Buy and clear four props and a drain at 70, which leaves $77, and press `u`. A tent at 3 reads "You can't afford that yet.  Low 1.02 → 0.97". The drop comes from supposing that no money is left for a flush, and the line doesn't say so. This is NOTES.md's open question.

### What else was tried
None of this showed a bug.
- **The built program, on a terminal:** the ticket's cases 5 and 6, `u` after the end, a replay, keys held while the clock runs, resizing from 1 by 1 to 300 by 90 with the quit question open, bad seeds, and no terminal.
- **The named gaps:** a drain with its outlet buried or dug out, the first thin pool, and a tent raised up to just under the news. None hurt the player. The stretches of a surface that aren't weighed, clay on top of other soil, and a tent right behind the news weren't set up.
- **Hills 0 to 9,999,** which are all that can be picked at random: each stands when dry, first creeps 9 to 11 days in, and doesn't slide in its first season.
- **300 whole games of random keys** at 80 by 24, with every tool, upkeep and 865 wrecks: no panic, no text cut short, and no standing tent on uneven ground. In three, two things ended up closer together than they could have been built, which no rule forbids.
