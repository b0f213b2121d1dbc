# Reviews

## 2027-01-09, at 3145762

**No bug found,** beyond the gaps that README.md names. Those that could hurt a user are listed below, with two surprises, for the owner to decide.

### What was tried

- **The built page in Chromium, by mouse and touch:** a race run twice, Line up in mid-race, in a pause, on oil and with the tape wound back, Escape during a drag, Undo after several scenes, and 13 window sizes. In 700 random actions there was no error, no lost bird and no overlap.
- **The logbook:** a reload, storage that fills and is then freed, a saved logbook that's cut short, two windows at once, and Clear refused and accepted.
- **All 2,295 tunings, on bare wood and on wax:** a bird that was lined up in mid-run and left for two seconds always had the same result as one hung by hand.
- **1,500 random sessions** of stacking, tuning, turning and lining up: the motion stayed finite, the toy always came to rest, no collar was left in mid-air without its grip, and no lined-up bird crept on bare wood or wax.

### For the owner to decide, worst first

1. **Two windows can lose a run or a record, and say nothing.** Start "A race" in two windows at the same moment. Each entry should be ×2, but 4 of 16 were not, over four tries. With "A race" begun a second after "Wood, wax, oil" in the other window, Pip's pole showed "1st 6.46 s" while he had no entry and the waxed record was "None yet", in two tries of six. A script timed the clicks, so it will be rare by hand. README.md names this gap.
2. **On oil, a lined-up bird doesn't wait.** Choose "Wood, wax, oil", and press Line up after two seconds. The ticket says that each bird waits "however long I take". Olive slides to 440 mm, untimed. README.md names this, and SPEC.md's rule for collars supports it, so waiting would need a catch at the top.
3. **"Stiffer is quicker" points the wrong way for a race.** Choose "Wood, wax, oil", and Ruby takes 9.73 s. Set her spring to 100, press Line up and flick her: she takes 12.92 s. The hint is true of her pecking, but the dial doesn't say so, and the logbook on the same page uses "quickest" for the time down the pole. On bare wood, among runs of ten pecks or more, one notch stiffer gave no quicker a time in 1,014 cases of 1,517.
4. **Tuning after Line up can spoil the start.** A dial doesn't settle the bird, as Line up does. Pressing Line up again after tuning avoids both of these.
   - Choose "A race", press Line up, and move Pip's gap straight to 1.3 mm. He sets off unflicked, goes to the foot untimed, and so misses the next race.
   - Choose "A race", pause, press Line up, set Ziggy's gap to 1.0 mm, and press Flick all. He takes the bare record in 4.21 s. Lined up again with that tuning, he takes 4.33 s, so the record can't be repeated from rest.

## 2027-01-09, a second look, at a21542f

**One bug found,** on a small phone that's held sideways. This review looked where the first didn't, and leaves its four questions open.

### The bug

**On a sideways phone, the poles fill the screen and won't scroll away.**

- **Input:** open the page on a 667 × 375 touch screen. Swipe up from just above the poles until the toolbar has gone, which takes two swipes. Then swipe up or down on an empty part of the picture. Turning an upright phone (375 × 667) sideways, with the poles at the top of its screen, leads to the same place.
- **Right answer:** the page scrolls, so that the buttons, the feet of the poles and everything below can be reached. The owner asked for the page to fit a phone, and a swipe that touches no bird has nothing else to do.
- **What it did:** nothing moved, in ten swipes up and down across the screen. No button or link was in view, and a reload came back to the same place. Only a swipe that began in the 11 px strip at either edge scrolled it.
- **Other sizes:** swipes on the picture do nothing at any of the six phone sizes that were tried. The strips are as thin at 640 × 360 and 568 × 320. At 844 × 390 they're 93 px wide, and an upright phone has room above or below the picture.

This was seen with Chromium's emulated touch, and not on a real phone.

### What was tried

- **The keyboard:** the order of the controls, the focus through a turn, and Undo by F8. Two Undos that were on offer at once both worked, and outlasted four other messages.
- **The browser:** the Logbook link, Back with and without the browser's cache, storage that's blocked outright, Clear while another window is racing, dark mode, high contrast and less motion.
- **Five minutes of Keep turning, with the sound on:** it held 60 frames a second, and every run of a bird had the same time and pecks. The tape then wound back through its full minute.
- **The drawing against the tape:** in 9,000 frames of "Traffic jam" at 1/32 speed, the drawn beaks met the pole 52 times, each lane gained just its own bird's contacts, and no fenders overlapped.
- **All 2,295 tunings on each finish, oil included:** every run ended, and no bird went on down after it was said to have stalled. The oiled record can be won, by 28 tunings.

### For the owner to decide, worst first

1. **A double click can change who wins, and set a record that one flick can't match.** Choose "A race", press Line up, and double-click Flick all at half speed, with about 70 ms between the clicks. Ziggy is 1st in 3.99 s and takes the bare record from Dash. With one click he's 2nd in 7.19 s, and with 110 ms between them he takes 6.08 s. The rules allow it, since he's still under 1 mm from the top at the second flick, though he's already swinging. Nothing in the entry says so, and Tune like this can't repeat it. Asking that a full run start from rest would settle this, and the first review's record that was set in a pause.
2. **Undo doesn't bring a pause back.** Choose "Wood, wax, oil", pause, and press Line up, which is README.md's way to race on oil. Choose "A race" and press Undo. The toy is running, so Olive slides to the foot, untimed.
3. **In high contrast, the magnifier doesn't show which lamp is lit.** With the system's forced colors, Jammed, Scraping, Loose and Resting all look alike. The Grip and Load bars vanish too, though their figures stay.
