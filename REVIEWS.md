# Reviews

## 2027-01-08, at 37fb936

### Bugs
**1. From 160 by 40 up, the Pool and Risk charts don't line up with Rain for a game's first 21 days.**
- **Input:** in a terminal of 160 by 40, run `tmp/main --seed 2`, press Enter, and then `n` 8 times.
- **Right answer:** each day is in the same place in all three charts, with one bar for today down all three, as at 80 by 24. README.md has the days to come "to the right of today's bar", and the charts are there to show the danger lagging behind the rain.
- **What it did:** Pool and Risk are drawn 13 columns too far left. So the pool seems to fill, and the risk to start rising, before any rain has fallen. The risk for the days to come lies under Rain's days past.

      Rain                           ▅▅████▅▅        │          ▂▂
      Pool                    ▁▁▁▁▂▂▂▂▃▃│▅▅▆▆▆▆▆▆▅▅▅▅▅▅
      Risk                        ▁▁▃▃▅▅│▇▇████████████

  They're 21 columns out on spring 1, 1 out on spring 21, and right from spring 22. That covers the whole opening storm, which README.md tells a new player to watch.

### For the owner to decide
Both of these are as NOTES.md says, but could cost a player something. For each, start `--seed 2`, buy a drain at 64, and press `n` 332 times.
- **Turning upkeep off can let the hill move with no pause.** Press `u`, and the outlook reads "low 1.02, holds". Press Space and `u`. The clock runs on into the creep seven days later, and never pauses. The Ahead line does show it, but those days take under three seconds. Should the next day pause, if `u` has brought a danger into the outlook?
- **A harmless tool that you can't afford can look harmful.** Buy and clear four props and a drain at 70, which leaves $77, and press `u`. A tent at 3 reads "You can't afford that yet.  Low 1.02 → 0.97". The drop comes from supposing that no money is left for a flush, and the line doesn't say so. This is NOTES.md's open question.

### What else was tried
None of this showed a bug.
- **The built program, on a terminal:** the ticket's cases 5 and 6, `u` after the end, a replay, keys held while the clock runs, resizing from 1 by 1 to 300 by 90 with the quit question open, bad seeds, and no terminal.
- **The named gaps:** a drain with its outlet buried or dug out, the first thin pool, and a tent raised up to just under the news. None hurt the player. The stretches of a surface that aren't weighed, clay on top of other soil, and a tent right behind the news weren't set up.
- **Hills 0 to 9,999,** which are all that can be picked at random: each stands when dry, first creeps 9 to 11 days in, and doesn't slide in its first season.
- **300 whole games of random keys** at 80 by 24, with every tool, upkeep and 865 wrecks: no panic, no text cut short, and no standing tent on uneven ground. In three, two things ended up closer together than they could have been built, which no rule forbids.

## 2027-01-08, at 4436cce
A second look at the same code, so all that is above still stands.

### Bugs
**2. Props make the overlay say "Its base is nearly dry" of a slab whose base is under water.** This is minor: the slab is a safe one, and only the words are wrong.
- **Input:** run `tmp/main --seed 3`, press Enter, `n` 193 times and `o`, and read the overlay at column 73. Buy props at 70, 71 and 72, and go back to 73.
- **Right answer:** it doesn't call the base dry. It's the same slab on the same day, and the pool covers its base in all seven columns. A prop takes no water out, and NOTES.md has the overlay blame water or a slide, whichever has cost more grip.
- **What it did,** before the props and after:

      Slab at the cursor: safety 7.88, holding. Pooled water took 18% of its grip.
      soil 2.6 -water 0.4 +roots 0.0 +props 0.0

      Slab at the cursor: safety 46.91, holding. Its base is nearly dry.
      soil 2.6 -water 0.4 +roots 0.0 +props 10.5

  One prop can do it too: on `--seed 2` after 17 days, a prop at 73 turns "took 10%" into "nearly dry".

### For the owner to decide
These look deliberate, but could mislead a player. Each starts from `--seed 2`.
- **The advice can favor a drain that will be gone tomorrow, and nothing reports its loss.** Press `n` 212 times. A drain at 64 reads "Low 0.83 → 0.86". Buy it for $250 and press `n`, and it has vanished. The Ahead line foretold the slide, but it and the news name only the tents. Should the advice, the marks or the news cover drains and props too?
- **"Slab at the cursor" can read "holding" or "none" on ground that is moving.** It picks among the slabs whose middle is within two columns of the cursor, which neither README.md nor NOTES.md says. Press `n` 10 times and `o`, and go to 21. It reads "safety 1.38, holding", under a pole that has just crept 3 cm. On `--seed 1` after 430 days, column 74 reads "none" on the moving slab's toe. Should it be the weakest slab under the cursor?
- **Digging beside a tree sends its roots deeper at once.** Their depth is counted from the surface as it is now. Plant a tree at 15, press `n` 168 times, and dig at 13. "+roots 0.2" becomes "+roots 0.5", from a cell of depth that takes 42 days to grow. README.md's limits of the model don't mention it.

### What else was tried
None of this showed a bug.
- **The three gaps that the first review left.** In 300 whole games, idle, random and building, a stretch that isn't weighed was overloaded on about nine days in ten while the hill held, but the weakest was never over five columns wide. A mound with tipped clay in it slid as foretold. A tent hidden right behind the news still had its warning in its caption and the Ahead line.
- **The built program, on a terminal:** Ctrl-Z and `fg` while the clock runs, SIGTERM, closing the terminal, pasted text, keypad and stray keys, and a dialog opened and closed in one burst of keys. The clock stands still under the instructions and in a window that is too small.
- **256 and 16 colors.** Both can be played. With 16, topsoil, clay and roots share one red, which makes a moving slab's trace hard to see.
- **The game's end:** a replay gives the same last screen, `a` goes from hill 4294967295 to hill 0, and `n` brings back a result that was closed. A whole game of `n` takes about five seconds and under 5 MB.
- **5,000 hills from the whole range of `--seed`:** each starts, and first moves 9 to 11 days in.
