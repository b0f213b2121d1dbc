# Woodpeckers Down the Pole

This is a web page for people who like mechanical toys. It has four poles and a box of eight wooden birds. Each bird is joined by a spring to a loose collar, which jams when it's tilted and slips when it's straight, so a bird that you flick pecks its way down. You can tune the birds, stack them, race them and watch a collar under a magnifier.

Nothing is animated by hand. The pecking comes out of the spring, the friction and the fall, in a simplified model where the swing is small, a collar tilts without inertia and a beak has no friction. Its numbers are plausible, but weren't measured from a real toy.

## Running it

You need Stet, whose pages are experimental, and Node 22.15 or later. The page has only been tried in Chromium.

    stet run --watch

Open http://127.0.0.1:8080 and choose **A race**. The toy starts at half speed, so after about eleven seconds Dash reaches the foot of pole 3, which then shows "1st 5.47 s". The logbook below the toy gives his run as "5.47 s, 32 pecks, 1st".

    stet test              # runs the tests
    stet test --scripts    # also runs those in test/, which need Python
    stet prove             # proves the claims
    stet release           # writes the site to site/dist

## The rules

Times are the toy's own, rounded down to hundredths of a second and compared as shown. Heights are millimeters down from the top of a pole, rounded down. A bird is *at the top* when it's under 1 mm down, which the logbook gives as "from 0 mm".

### Collars

1. A collar holds only while its tilt and friction are enough to jam it, so it stops only if its grip is enough for its load. Its *grip* is the most that friction can bear, and it has none unless it's tilted onto the pole. Its *load* is the force that friction would need to stop it, less what the stand or a bird below is bearing.
2. A jammed collar stays put. One that's slipping at 0.01 mm a second or more goes down, unless it's hard against the bird below or the stand. A straight one with nothing holding it up falls, at 7 m/s² or more.
3. Nothing holds a collar up or pushes it down across a gap. The two have to be touching, or about to touch within a tick.
4. However a bird is tuned, a newly hung collar is jammed on bare wood and on wax, so the bird waits until it's set off. On oil it isn't jammed, and the pole has no catch, so it slides as soon as the clock runs. To race on oil, pause, press Line up and then press Flick all.
5. The magnifier shows the chosen bird's collar, the forces on it and its last few swings, and is best at 1/32 speed. It says "Jammed" just when the collar is tilted and has grip to spare. In a pile that's at rest, a collar that wouldn't hold by itself is "Resting".

### Birds and poles

6. Each of the eight birds is always in exactly one place: on a pole, in the box or in your hand.
7. Birds sharing a pole never pass one another. Each collar carries a felt-tipped wire fender as tall as its bird, so they stay at least 88 mm apart and within the pole's ends, and a pole takes six at most.
8. A bird is hung at rest in the free place nearest to where it's aimed, even if that's below one that it was above. It's refused just when that pole has no free place. Hanging or lifting one bird leaves the others as they were.
9. Clicking a bird on a pole flicks it, which always sets it moving. A bird at the top is first brought to rest where it is, as if you had hung it there, so a double click or a swing from a dial gives it no head start. Lower down, a flick takes the bird as it is.
10. The controls at a pole's foot wax it, oil it or turn it over, and Keep turning turns it whenever its birds are down. A turn leaves each bird where it was on the wood, swivels it upright and sets it off with one flick from rest. Flicking, tuning and refinishing move no bird along its pole.

### Tuning

11. The dials set the chosen bird's spring, weight and collar gap, even while it's moving. A big jump of a dial can set a waiting bird off untimed, and pressing Line up afterward puts that right.
12. The hints for Spring and Weight are about how fast a bird pecks, and not how soon it's down. All three hints are trends: most birds fall furthest for each peck with a gap near 1.1 mm, and at the ends of a dial some miss pecks or stall.

### The clock

13. The toy moves in steps, and each step moves its clock on by one *tick*, which is half a millisecond. Nothing else moves the clock. What a pole does in a step depends only on that pole and the time.
14. The toy is *still*, which stops its clock, only after a fifth of a second in which no collar has reached 0.1 mm a second. Any change to a pole starts that count afresh.
15. The toy starts at half speed, or paused if the device asks for less motion. A flick, a turn, a scene or an Undo ends a pause.

### The tape

16. Every mark on the tape is exactly one contact between beak and pole. A bird gains a mark, with the time, just when its beak comes onto the pole after more than 10 ms away. A beak can sink 0.05 mm into the wood and rattle there when birds collide, and if it's back sooner it gets no second mark, though it may have bounced most of a millimeter clear.
17. A bird's marks are always in order, and over 10 ms apart. Nothing that you do to a bird or a pole changes them, and a mark is dropped only when it's over a minute older than a new one.
18. Each bird has a lane, which gives its rate and how far it falls for each peck. Turn the sound on to hear it. The tape winds back through the last minute, which pauses a toy that's moving. Unless the toy is paused, hanging a bird or lining up returns the tape to the present.

### A bird in your hand

19. Drag a bird to hang it on a pole, stack it on another or put it in the box. From the keyboard, choose a bird, set "Hang at" to a height, and press a Pole button or Box.
20. On a touch screen, a swipe scrolls the page unless it begins on a bird. That takes in the bird's name, the space around its fender and its compartment in the box.
21. From the moment that a press becomes a drag, the bird is in your hand. It isn't drawn on its pole, and makes no dent or sound. It becomes the chosen bird, and the box and the magnifier say where it is.
22. A held bird gains no mark, and the others carry on just as if it had been put in the box. It keeps its tuning, and stays as it is until you tune it or let it go. Flicking it does nothing, and tuning it affects no pole and no other bird.
23. A drag comes to nothing if you press Escape, are interrupted, or drop the bird on a pole with no room or anywhere but a pole or the box. The bird is then put back. A Pole or Box button that moves the held bird also ends the drag, and so does choosing a scene. If you undo that scene, the bird is put back.
24. A bird that's put back is hung on the pole that it came from, aimed at the height above the table that you took it from, even if the pole has since been turned. It goes in the box just when it came from there, or that pole has no free place at that instant, and in that case a message says why. Five birds leave room for a sixth only when all the spare length is in one gap, which it isn't while their pile is still hopping.

### Line up

25. Line up takes every bird that's on a pole to the top of that pole, whichever way up it is. Birds that share a pole hang fender to fender, in the order that they were in. Each is left just as if you had hung it there by hand, even if it was at the top already. With no bird on any pole, it does nothing.
26. The runs of those birds are scrapped "by moving", and their finished stopwatches and places go. It counts as moving them for an Undo too. A stopwatch that already says why its run was scrapped goes on saying so.
27. It leaves alone the tunings, the finishes, which way up each pole is, the box and a bird in your hand. The logbook, the chosen bird, the speed and Keep turning stay as they were too, and it neither starts nor ends a pause.

### Scenes and Undo

28. A scene is a new toy, with its own clock and a blank tape. The one that opens the page is timed like any other.
29. If a scene replaces birds that you've tuned or moved, or poles that you've refinished, you have ten seconds to undo it. The same goes for an Undo that replaces them. A scene drops the runs that were under way, and an Undo resumes them.

### Runs and races

30. A run *starts* when a bird on a pole is flicked, by you or a scene, or its pole is turned over, unless that leaves it down. Nothing else starts one, so sliding or being knocked awake doesn't.
31. It's *complete* as soon as the bird is *down*, which is under 1 mm above where it would be if it and the birds below were piled on the stand. Hanging a bird just beneath it can bring that about.
32. It *stalls* if two seconds pass without the bird getting another millimeter lower, or if the toy is still first. Each millimeter is counted from where the bird was when it gained the last.
33. It's *scrapped*, with no entry, if the bird is picked up, moved, boxed or retuned, or its pole's finish changes. Another flick or turn scraps it and starts afresh. Handling other birds doesn't scrap it, and nor does a move that's refused or a setting that changes nothing.
34. A run's time and pecks are what the clock and the bird's lane gained meanwhile, and its heights, tuning and finish are the bird's own. It's *shared* if the bird ever had company on its pole. A *full run* starts at the top, isn't shared, and is completed.
35. Timing never changes how a bird moves or marks.
36. A stopwatch lies over each bird's compartment in the box. It shows the run's time, how it ended or what scrapped it.
37. Two or more birds that start from the top in the same tick, each alone on its pole, are *racing*, even if all but one then drop out. As each completes a full run, its pole shows its place and time, until that bird is moved or starts again. Equal times share a place, so two firsts are followed by a third. Any other ending earns no place, and doesn't count against the rest.

### The logbook

38. Every completed or stalled run is counted once in the logbook, which has a link beside the title. Runs that end in the same tick go in by pole number, lowest bird first, so the last of them is on top.
39. The logbook keeps 50 entries, with the newest first. A run that would read just like an existing entry, place and all, moves that entry to the top and raises its count by one. The other entries keep their counts and their order.
40. Each finish has a *record*, which is the quickest full run with ten pecks or more since the last Clear. An equal time doesn't take it, and it outlasts its entry.
41. Tune like this chooses that bird and gives it those three settings, as the dials would.
42. Clear asks first, and then empties the entries and the records. Runs that are under way go on, and places stay on the poles.

### Saving

43. The entries and records are saved in the browser, and nothing else outlasts a reload. The browser's windows share them and show them in the same order, however close together their runs end.
44. If the logbook can't be saved, or can't be read back, the page says so once in that visit and works on. What a window couldn't save goes in once it can, unless a Clear has come since.
45. A logbook that an earlier version of the page saved carries over whole, with the first run that's saved.

Saving has three limits:

- A Clear that couldn't be saved goes in at its window's next save, and takes with it any runs that another window has saved meanwhile.
- Windows take turns by the browser's lock, and plain http has none, except on localhost. There, a save that another has undone is made good from the last 50 changes, so a window that fell further behind in mid-save could lose a run.
- A window that still has that earlier version open has to be reloaded, or its later runs aren't counted.

## What's proved, and what's only tested

The proofs cover a step, and each thing that can be done to the toy or its logbook, unless it crashes. Three gaps are shared by several rules:

- **The page is only tested.** No proof says that a control does the right thing to the toy, or that what's drawn or said is what the toy holds.
- **"At rest" is only tested.** A bird that's hung, or treated as if it were, is proved to get the one starting pose for its tuning. That it's motionless in that pose isn't proved.
- **Getting a run into the saved logbook is only tested,** through scenes, Undo, a reload, storage that fails, and real windows that finish within milliseconds of each other or leave that instant.

Apart from those gaps, these rules are **proved**:

- It's proved when a collar holds, slips and falls (rules 1 to 3), which finishes jam a newly hung one (4), and when the magnifier says "Jammed" (5). These proofs allow for rounding, and some assume speeds up to 100 m/s and swings up to 200 radians a second. The forces between birds come from a search that isn't proved, but a proved check in every step drops any that pull or act across a gap.
- It's proved where the birds are, and what hanging, flicking and turning do to them (6 to 10, but for Keep turning). So every run from the top starts in the one pose that its tuning gives.
- The clock's ticks and stillness are proved (13 and 14), and so is when a mark is made, kept and dropped (16 and 17).
- It's proved that a held bird gains no mark and affects no other (22), and where it's put back (24).
- It's proved what Line up does to the toy and the runs (25, and the first sentences of 26 and 27).
- It's proved when a run starts, ends or is scrapped, what its figures are, and that timing changes nothing (30 to 35). Each run that ends is set aside for the logbook once, and nothing else is.
- It's proved what a run that reaches the logbook does to its entries and records (39 and 40), and that Clear waits for a yes.
- Windows pass changes to the saved logbook in *notes*. It's proved that entering a note adds its runs, unless the logbook remembers that note or a later Clear has gone in, and that only a Clear loses a record. It remembers all the notes that it was last given, and at most 200 others, and being given those again changes no entry.

Everything else is **only tested**. That includes these things, which the proofs might seem to cover:

- The exact grip and load, how hard birds push each other and how far a collar goes at its speed are compared with sums done by hand, free fall and the energy that a fall can give.
- Tests show that the motion stays within the limits above, how far a bird leans before its beak touches, and that a flicked bird keeps pecking.
- Tests show that a hung bird waits or slides, and that a lone bird's run from the top is the same however long it waited.
- Who is racing, the places and the order of runs that end together are compared with a plain referee, in random play.
- Tests show that each run is put in just one note, and that windows take turns and enter every note in order.

The hints, the scenes' stories, the layout and forced colors have tests too. Touch has only been emulated, and nobody has listened to the sound.

## Where things are

Each name below is a .stet file in site/src.

**The toy** has no vars or views. A `bird` has a `body`, which rocks by its `tuning` and works its `collar`, and a `tape` of its marks. A `pole` says where its birds are, and `pole_step` moves them for a tick, with the forces from `crowd`. The `toy` has the poles, the box, the hand and the clock, and `scenes` has five ways to set it out.

**Timing** has three layers.

- `stopwatch` follows one bird's run, and leaves a `run` as its result.
- `timed` is the toy with all eight stopwatches, and decides who is racing.
- `timers` draws the stopwatches and the places.

**The logbook** goes from plain values, through the browser's storage, to the page.

- `logbook` is the entries and the records.
- `ledger` is what's saved: a logbook, and the ids of the notes that it has had, so that none counts twice.
- `journal` puts a note of each change in the `outbox`, and takes this window's turns to save.
- `ledger_file` loads and saves the ledger, and carries an old logbook over. `storage_keys` has every key, and `warnings` says when saving or loading fails.
- `results` draws the logbook and its buttons.

**The page** begins in `app`. Its state is in `bench`, which holds the toy, drives the clock and offers Undo, in `hand`, which follows a drag, and in `sound`. Its panels are `stage` (the poles), `controls`, `box`, `workshop` (the dials), `magnifier`, `ticker` (the tape) and `primer`. The other files draw parts of those, or work out what they show.

**A claim** is on the type or the function that it's about. The spec functions, stand-ins and lemmas that only claims use are in site/src/proofs, under their module's name. They keep their own numbers and sums, as the referee does, so that one slip can't change both the code and its check.

**A module's tests** are beside it, and site/src/helpers has what tests share. The page's tests are filed by rule:

| Rules | Their .tests files |
|-|-|
| Collars | magnifier |
| Birds and poles | stage, starting |
| Tuning | workshop |
| The clock | clock |
| The tape | ticker |
| A bird in your hand | hand, swiping, workshop |
| Line up | lining_up |
| Scenes and Undo | scenes, undo |
| Runs and races | timers |
| The logbook | results |
| Saving | saving |

The layout is tested in app.tests, and the scripts in test/ try real windows and forced colors. The folder saved/ records the logbook's saved form, so run `stet accept` after changing that.

The page uses Stet's look, icons, toasts and dialog, and extra/data_table for the logbook. These parts might seem to fit, and were left:

- The tape doesn't use **extra/data_table**, since it's a moving chart with nothing to sort, filter or select.
- Dragging doesn't use **extra/sortable**, since a bird is dropped at a height on a pole, and not at a place in a list.
- The magnifier doesn't use **extra/zoomable**, since it follows one collar, and isn't panned or zoomed.
- The scenes don't use **widgets/tabs**, since each resets the one toy, and doesn't switch between panels.
- The hints on buttons don't use **widgets/tooltips**, since they only name an icon or a fraction, which the browser's own can do.
