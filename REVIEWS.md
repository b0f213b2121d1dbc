# Reviews

## 2027-01-09, at 3145762

**No bug found,** beyond the gaps that README.md names. Those that could hurt a user are listed below, with two surprises, for the owner to decide.

### What was tried

- **The built page in Chromium, by mouse and touch:** a race run twice, Line up in mid-race, in a pause, on oil and with the tape wound back, Escape during a drag, Undo after several scenes, and 13 window sizes. In 700 random actions there was no error, no lost bird and no overlap.
- **The logbook:** a reload, storage that fills and is then freed, a saved logbook that's cut short, two windows at once, and Clear refused and accepted.
- **All 2,295 tunings, on bare wood and on wax:** a bird that was lined up in mid-run and left for two seconds always had the same result as one hung by hand.
- **1,500 random sessions** of stacking, tuning, turning and lining up: the motion stayed finite, the toy always came to rest, no collar was left in mid-air without its grip, and no lined-up bird crept on bare wood or wax.

### For the owner to decide, worst first

1. **Two windows can lose a run or a record, and say nothing.** Start "A race" in two windows at the same moment. Each entry should be ×2, but 4 of 16 were not, over four tries. With "A race" begun a second after "Wood, wax, oil" in the other window, Pip's pole showed "1st 6.46 s" while he had no entry and the waxed record was "None yet", in two tries of six. A script timed the clicks, so it will be rare by hand. README.md names this gap.
2. **On oil, a lined-up bird doesn't wait.** Choose "Wood, wax, oil", and press Line up after two seconds. The ticket says that each bird waits "however long I take". Olive slides to 440 mm, untimed. README.md names this, and SPEC.md's rule for collars supports it, so waiting would need a catch at the top.
3. **"Stiffer is quicker" points the wrong way for a race.** Choose "Wood, wax, oil", and Ruby takes 9.73 s. Set her spring to 100, press Line up and flick her: she takes 12.92 s. The hint is true of her pecking, but the dial doesn't say so, and the logbook on the same page uses "quickest" for the time down the pole. On bare wood, among runs of ten pecks or more, one notch stiffer gave no quicker a time in 1,014 cases of 1,517.
4. **Tuning after Line up can spoil the start.** A dial doesn't settle the bird, as Line up does. Pressing Line up again after tuning avoids both of these.
   - Choose "A race", press Line up, and move Pip's gap straight to 1.3 mm. He sets off unflicked, goes to the foot untimed, and so misses the next race.
   - Choose "A race", pause, press Line up, set Ziggy's gap to 1.0 mm, and press Flick all. He takes the bare record in 4.21 s. Lined up again with that tuning, he takes 4.33 s, so the record can't be repeated from rest.
