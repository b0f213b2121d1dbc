# Woodpeckers Down the Pole

Four poles and a box of eight wooden birds. Each bird is joined by a spring to a loose collar, which jams when it's tilted and slips when it's straight. Nothing is animated by hand: the pecking comes out of the spring, the friction and the fall, worked out 2,000 times in each of the toy's seconds.

It's written in Stet, whose pages are experimental. It has only been tried in Chromium.

    stet run --watch    # serves it at http://127.0.0.1:8080 (needs Node 22.15 or later)
    stet test           # runs the tests, and with --scripts those in test/, which need Python
    stet prove          # proves the claims
    stet release        # writes the site to site/dist

## Using it

- **Click a bird** to flick it. **Drag** one to hang it on a pole, stack it on another or put it in the box. From the keyboard, choose a bird, set "Hang at" to a height, and press a Pole button or Box.
- **On a touch screen,** a swipe scrolls the page unless it begins on a bird. That takes in the bird's name and the space around its fender, and its compartment in the box.
- **Tune** the chosen bird's spring, weight and collar gap, even while it's moving. The hints for Spring and Weight are about how fast it pecks, and not how soon it's down. All three are trends: most birds fall furthest for each peck with a gap near 1.1 mm, and at the ends of a dial some miss pecks or stall.
- **Turn a pole over,** or wax or oil it, with the controls at its foot.
- **Line up** takes the birds back to the tops of their poles, tuned as they are, to start over.
- **The magnifier** shows the chosen bird's collar, the forces on it and its last few swings. It's best at 1/32 speed.
- **The tape** has a lane for each bird, with its rate and how far it falls for each peck. It winds back through the last minute. Turn the sound on to hear it.
- **A stopwatch** lies over each bird's compartment in the box. It shows the run's time, how it ended or what scrapped it. A racer's place goes at the top of its pole.
- **The logbook** is below the toy, with a link beside the title. The scene that opens the page is timed like any other.
- **Five scenes** along the top set out things to try. If one replaces birds that you've tuned or moved, or poles that you've refinished, you have ten seconds to undo it. The same goes for an Undo that replaces them.

### A bird in your hand

From the moment that a press becomes a drag, the bird is off its pole. It isn't drawn there, makes no mark, dent or sound, and neither stops nor pushes another bird. The others carry on as if it had been put in the box. It keeps its tuning and its earlier marks. It becomes the chosen bird, and the box and the magnifier say that it's in your hand.

A drag comes to nothing if you press Escape, are interrupted, or drop the bird on a pole with no room or anywhere but a pole or the box. Then:

- A bird from a pole goes back to that pole, and hangs at rest in the free place nearest to the height that you took it from. It's the same height above the table, even if the pole has since been turned.
- If that pole has no free place at that instant, the bird goes in the box, and a message says why. Five birds leave room for a sixth only when all the spare length is in one gap, which it isn't while their pile is still hopping.
- A bird from the box goes back there.

Choosing a scene ends a drag, and sets the scene out as usual. If you undo that, the bird is put back as above. A Pole or Box button that moves the held bird ends the drag too.

### Lining up

Line up takes every bird that's on a pole to the top of that pole, whichever way up it is. Birds that share a pole hang fender to fender from the top, in the order that they're in.

- Each hangs at rest, even if it was at the top already, just as if you had hung it there by hand. On bare wood and wax it waits until it's set off.
- **On oil it doesn't wait,** and the pole has no catch. A collar holds only while friction can jam it, and oil can't hold a bird at rest, so it slides as soon as the clock runs. To race from the top of an oiled pole, pause, press Line up, and then Flick all.
- **A big jump of a dial can set a waiting bird off,** untimed. Pressing Line up after tuning puts that right.
- It counts as moving those birds. Their runs are scrapped "by moving", their finished stopwatches and places go, and a scene that then replaces them offers an Undo. It starts no run. A stopwatch that already says why its run was scrapped goes on saying so.
- Tunings, finishes, which way up each pole is, the box, the tape, the logbook, the chosen bird, the speed and Keep turning stay as they were. It neither starts nor ends a pause. Unless the toy is paused, a tape that was wound back returns to the present, as it does when you hang a bird.
- A bird in your hand is on no pole, so it stays in your hand.
- With no bird on any pole, it does nothing.

### Runs and races

Times are the toy's own, rounded down to hundredths of a second and compared as shown. Heights are millimeters down from the top, rounded down, so "from 0 mm" is under 1 mm from the top.

- A run **starts** when a bird on a pole is flicked, by you or a scene, or its pole is turned over, unless that leaves it down. Sliding or being knocked awake starts none.
- A bird that's flicked under 1 mm from the top is first **brought to rest** where it is, as if you had hung it there. It keeps its marks. So a double click, or a dial that has set it swinging, gives it no head start. Lower down, a flick takes the bird as it is.
- It's **complete** when the bird is down: under 1 mm above where it would be if it and the birds below were piled on the stand. Hanging a bird just beneath it can bring that about.
- It **stalls** if two seconds pass without the bird getting another millimeter lower, or if the whole toy comes to rest first. Each millimeter is counted from where the bird was when it gained the last.
- It's **scrapped,** with no entry, if the bird is picked up, moved, boxed or retuned, or its pole's finish changes. Another flick or turn scraps it and starts afresh. Handling other birds doesn't scrap it, and nor does a move that's refused or a setting that changes nothing.
- A **full run** starts under 1 mm from the top, has its pole to itself throughout, and is completed.
- Two or more birds that start from the top in the same tick, each alone on its pole, are **racing,** even if all but one then drop out. As each completes a full run, its pole shows its place and time, until that bird is moved or starts again. Equal times share a place, so two firsts are followed by a third. Any other ending earns none, and doesn't count against the rest.

A scene drops the runs of the set-up that it replaces, and an Undo resumes them.

### The logbook

- It lists completed and stalled runs, newest first, and keeps 50 entries. Runs that end in the same tick go in by pole number, lowest bird first, so the last of them is on top.
- A run that would read just like an existing entry, place and all, moves that entry to the top and raises its count.
- Each finish has a **record:** the quickest full run with ten pecks or more. An equal time doesn't take it, and it outlasts its entry.
- **Tune like this** chooses that bird and gives it those three settings, as the dials would.
- **Clear** asks first, and then empties entries and records. Runs that are under way go on, and places stay on the poles.
- Entries and records are saved in the browser, and its windows share them. Each run is counted once, however close together windows finish, and they all show the same order.
- If the logbook can't be saved, or can't be read back, the page says so once in that visit and works on. What a window couldn't save goes in once it can, unless a Clear has come since.
- A Clear that couldn't be saved goes in at its window's next save, and takes with it any runs that another window has saved meanwhile.
- A logbook that an earlier version of the page saved carries over whole, with the first run that's saved. A window that still has that version open has to be reloaded, or its later runs aren't counted.

### What the brief leaves open

These were decided here:

- Each collar carries a wire fender as tall as its bird, with felt at its ends. Birds meet fender to fender, so a pole takes six at most.
- When a pole is turned over, its birds swivel upright, and the jolt sets them off.
- A bird that's lifted off can be hung anywhere that there's room, including below one that it was above.
- A beak can sink 0.05 mm into the wood, and can rattle there when two birds collide in mid-peck. So a contact lasts until the beak has been off the pole for 10 ms of the toy's time. A beak that's knocked back sooner gets no second mark, though it may have bounced most of a millimeter clear.
- The toy starts at half speed, or paused if the device asks for less motion. A flick, a turn or a scene ends a pause, and so does an Undo. Only the logbook is saved over a reload.

The physics is a simplified model. It treats the swing as small, the collar tilts without inertia, and a beak has no friction. Its numbers are plausible, and weren't measured from a real toy.

## Its rules

The toy moves in steps, and each step is one tick of its clock: half a millisecond of the toy's time. The proofs cover a step, and each thing that can be done to the toy or its logbook, unless it crashes. Three gaps are shared by several rules:

- **The page is only tested.** No proof says that a control does the right thing to the toy, or that what's drawn is what the toy holds.
- **"At rest" is only tested.** A bird that's hung, put back, lined up or about to be flicked at the top is proved to get the one starting pose for its tuning. That it's motionless in that pose isn't proved.
- **Getting a run into the saved logbook is only tested,** through scenes, Undo, a reload, storage that fails, and real windows that finish within milliseconds of each other or leave that instant. Windows take turns by the browser's lock. Plain http has none, so there a save that another has undone is made good from the last 50 changes, and a window that fell further behind in mid-save could lose a run.

### A collar holds only while its tilt and friction are enough to jam it

A collar's *grip* is the most that friction can bear, and its *load* is the force that friction would need to stop it, less what the stand or a bird below is bearing.

**Proved:**

- A collar stops only if its grip is enough for its load, and it has no grip unless it's tilted onto the pole.
- A jammed collar stays put. One that's slipping at 0.01 mm a second or more goes down, unless it's hard against the bird below or the stand.
- Nothing holds a collar up or pushes it down across a gap. The two have to be touching, or about to touch within a tick.
- A straight collar with nothing holding it up falls, at 7 m/s² or more.
- However a bird is tuned, a newly hung collar is jammed on bare wood and on wax, and not on oil.
- A flick always sets a bird on a pole moving.
- The toy counts as still, which stops its clock, only after a fifth of a second in which no collar has reached 0.1 mm a second. Any change to a pole starts that count afresh.
- The magnifier says "Jammed" just when the collar is tilted and has grip to spare.

These allow for rounding, and some assume speeds up to 100 m/s and swings up to 200 radians a second. The forces between birds come from a search that isn't proved. A proved check in every step drops any that pull or act across a gap.

**Only tested:**

- The exact grip and load, how hard birds push each other, and how far a collar goes at its speed. The tests compare them with sums done by hand, with free fall, and with the energy that a fall can give.
- That the motion stays within the limits above.
- That a collar in a resting pile is called "Jammed" if it would hold by itself, and "Resting" if it wouldn't.

### Every mark on the tape is exactly one contact between beak and pole

**Proved:**

- A bird gains one mark, with the time, whenever its beak comes onto the pole after more than 10 ms away. It gains no others.
- A mark is dropped only when it's over a minute older than a new one.
- A lane's marks are always in order, and any two are over 10 ms apart.
- All eight birds keep their marks when any of them is flicked, tuned, picked up, hung, lined up, boxed or put back, and when a pole is turned or refinished.
- A step moves the clock on by exactly one tick, and none of those other things moves it. A scene is a new toy, with its own clock and a blank tape.

**Only tested:** how far a bird has to lean for its beak to touch, that the toy runs at the chosen speed, the timing of the sounds, and the figures beside the marks.

### Birds sharing a pole never pass one another

**Proved:**

- Birds on a pole are always at least a fender's length apart, and within the pole's ends. A step keeps them in their order.
- Flicking, tuning and refinishing move no bird along its pole, and turning a pole over leaves each where it was on the wood.
- Hanging, lifting or putting back a bird leaves the others as they were.
- A bird is hung in the free place nearest to where it's aimed, and is refused just when that pole has no free place.

### A held bird gains no mark, and has no effect on any other

**Proved:**

- Picking a bird up keeps its marks and its tuning, and leaves the poles just as putting it in the box would.
- A step, a flick, a turn and a new finish leave the bird in the hand exactly as it was. So does hanging, boxing or tuning another bird.
- Flicking the held bird does nothing. Tuning it leaves its marks, the poles and every other bird as they were.
- What a pole does in a step depends only on that pole and the time.
- Putting it back hangs it on the pole that it came from, in the free place nearest to the height that it was taken from. It goes in the box just when it came from there, or that pole has no free place.

**Only tested:** that a drag picks the bird up, and that every end of a drag lets it go.

### Each of the eight birds is always in exactly one place

**Proved,** whatever is done to the toy: each bird is there once, on a pole, in the box or in the hand.

### Every completed or stalled run is counted once, with its true time and pecks

**Proved:**

- A flick or a turn starts a run for each bird that it sets off, unless that bird is down. Nothing else starts one.
- For as long as a run lasts, its bird is on a pole, with the tuning and the finish that it began with.
- Picking a bird up, or moving, boxing or retuning it, scraps its run and no other. A new finish scraps just the runs on that pole. Another flick or turn replaces a run.
- Otherwise a run ends as soon as its bird is down or has stalled, and no sooner. Its time and pecks are what the clock and its lane gained meanwhile, and its heights are the bird's own. It's marked as shared if its bird ever had company.
- Each run that ends is set aside for the logbook once, and nothing else is.
- Adding one run to the logbook puts it on top and raises its count by one. The other entries keep their counts and their order, only a 51st is dropped, and no two are alike.
- Windows pass runs to the saved logbook in notes. Entering a note adds its runs, unless the logbook remembers that note or a later Clear has gone in. It remembers all the notes that it was last given, and at most 200 others, and being given those again changes no entry.

**Only tested:** that each run that's set aside is put in just one note, that windows take turns and enter every note in order, who is racing, the places, the order of runs that end together, and the wording. The tests have the cases that the owner gave, and compare random play with a plain referee.

### No full run of ten pecks or more since the last Clear is quicker than its finish's record

**Proved,** of the runs that reach the logbook. Once such a run has been added, its finish has a record that's at least as quick, whatever is added later. Only a quicker run of that kind, on that finish, takes a record. No note but a Clear's loses a record, and Clear goes ahead only after a yes.

**Only tested:** that the button empties the records, and that they outlast a scene, a reload and another window's save.

### A bird that's flicked at the top runs as one that was hung there and flicked once

**Proved:**

- A flick leaves a bird that's under 1 mm from the top leaning and moving exactly as hanging it there and flicking it would. It stays at its height, and keeps its marks and its tuning. A bird that's lower down just gets the flick.
- Every run that starts under 1 mm from the top, by a flick or a turn, starts in the one pose that its tuning gives.

**Only tested:** that the whole run then has the same time and pecks, for a bird that's alone on its pole.

### Timing never changes how a bird moves or marks

**Proved.** A step, and each thing that can be done to the timed toy, leaves the toy exactly as it would leave one with no stopwatches.

### After Line up, each pole has the same birds in the same order, as if hung by hand

**Proved:**

- Each pole has the birds that it had, in the same order, with their tunings and their marks. The first is at the top, and the rest follow 88 mm apart. Finishes, which way up each pole is, the box, the hand and the clock are unchanged.
- Each of those birds is left exactly as hanging it there by hand would leave it.
- Their runs are scrapped by moving, and their finished stopwatches and places go. No run is under way afterward, and the runs that had already ended are still set aside for the logbook.
- With no bird on any pole, the toy and its stopwatches are unchanged.

**Only tested:** that they then wait on bare wood and wax and slide on oil, and that a run comes out the same however long they waited. So are the Undo, and that the logbook, the pause, the speed, Keep turning and the chosen bird are left alone.

### Everything else

The rest is only tested: that a flicked bird keeps pecking its way down, that each scene does what its story says, that the hints are true, that swipes can reach every control, the layout, and that it can be read in forced colors. Touch has only been emulated. Nobody has listened to the sound.

## The code

All of it is in site/src. The folder saved/ records the logbook's saved form, so run `stet accept` after changing that.

| Part | Files |
|-|-|
| The rules, with no vars or views | `collar`, `tuning`, `body`, `tape`, `bird`, `crowd`, `pole`, `toy`, `stopwatch`, `timed`, `run`, `logbook`, `ledger`, `scenes` |
| Lemmas and definitions for their claims | `proofs/body`, `proofs/pole`, `proofs/toy`, `proofs/timed` |
| What's worked out for showing them | `scope`, `paper`, `knocks`, `outline`, `layout`, `wording` |
| The page's state | `bench`, `hand`, `journal`, `outbox`, `sound` |
| The views | `app`, `controls`, `stage`, `backdrop`, `perched`, `figure`, `pecks`, `box`, `workshop`, `magnifier`, `lens`, `ticker`, `timers`, `results`, `primer` |

It uses Stet's look, icons, toasts and dialog, and extra/data_table for the logbook. These parts might seem to fit, and were left:

- **extra/data_table, for the tape:** that's a moving chart with a fixed lane for each bird, and has nothing to sort, filter or select.
- **extra/sortable:** a bird is dropped at a height on a pole, and not at a place in a list.
- **extra/zoomable:** the magnifier is a cutaway that follows one collar, and isn't panned or zoomed.
- **widgets/tabs:** a scene's button resets the one toy, and doesn't switch between panels.
- **widgets/tooltips:** the few hints only name a button that has an icon or a fraction on it, so they're the browser's own.
