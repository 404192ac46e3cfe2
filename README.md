# Frozen Moment Camera Ring

This command simulates a party booth, where a guest jumps and the picture circles them in midair.
The booth is a ring of mismatched cameras and flashes. Each one responds after its own delay, and
each camera has a rolling shutter, which exposes one row of its picture after another. If a flash
lights while some of the rows are closed, the picture gets a dark band.

You describe the booth in a text file. The command measures the delays with test flashes, and works
out when to set off each device so that every camera catches the same instant, with no dark band.
Then it fits the jumps around the flashes' recharging, and draws what each camera saw. A camera that
can't fit is named and left out.

## Running it
These two lines build the command and run it on a sample booth, which has 20 cameras and 3 jumps:

    stet build -o tmp/frozen-moment
    tmp/frozen-moment examples/wedding.booth --out tmp/pictures

It prints a report, and saves two pictures of each jump. Open tmp/pictures/1-bride-orbit.gif in a
browser to circle the first one.

| Option | Meaning |
|-|-|
| `-o`, `--out FOLDER` | Saves the pictures in this folder. Without it, there's only the report. |
| `--width N`, `--height N` | Sets a frame's size in pixels, which is 160 by 200 unless given. |
| `--tests N` | Tests each flash this many times, or 64 unless given. More tests leave less in doubt, so more cameras may fit. |
| `--seed N` | Chooses the simulated jitter. The same seed gives the same run. |

It exits with 0 if any camera fits, 1 if none does, 2 for bad input, and 3 if it can't write.

## The pictures
Each camera that fits gives one *frame* of each jump. The *orbit* is an animation that shows those
frames in order around the ring, each for the same time. It takes about 2.5 s, or longer if it has
over 125 frames. The *sheet* has the same frames side by side. Both are named by the jump's number
in the timetable and its name, as 1-bride-orbit.gif and 1-bride-sheet.gif are.

Older pictures in the folder aren't removed. If a run saves pictures and succeeds, the report ends
with any other names there that look like a picture's, in byte order:

    Not from this run: 1-bride-orbit.gif

Such a name is digits, `-`, a jump's name, and `-orbit.gif` or `-sheet.gif`. Subfolders aren't
searched. If the folder can't be listed, the report adds nothing.

## The report
The report begins with the measurements, which give the least and the most that each delay can be.
They allow for the device's *jitter*, which is how much its delay can vary, and for whatever the
tests left in doubt.

Next come the triggers. A *trigger* is the moment at which a device is told to go, in milliseconds
from the instant that's to be caught. This is the sample's row for one flash:

    flash  trigger   light falls in    all rows open
    south   -1.542  -0.346 to 0.348  -0.629 to 0.631

Flash south is triggered 1.542 ms before the instant. All of its light is sure to come within "light
falls in", and every row of each of its cameras is sure to be open throughout "all rows open". The
first of those lies inside the second, so no frame has a dark band. A second table gives each
camera's trigger, and the lines below it name any camera that's left out.

The timetable says when each jump is caught, in seconds from the end of the tests. Here, the
sample's second jump is late because flash east is still recharging:

    jump  name              due     caught  waits for
       2  bridesmaid   7.000000   9.001390  flash east

Last, a "Shot" line for each jump says how many frames it has, and how far apart in time they are.

## The booth file
A booth file has a line for each flash, spare, camera and jump. This one has every setting:

    # Every setting but fallback is required. A flash has to come before the lines that name it.
    flash  key    delay=60us jitter=10us duration=800us recharge=2.5s
    spare  key-2  for=key delay=300us jitter=20us duration=900us recharge=3s
    flash  fill   delay=60us jitter=10us duration=600us recharge=3s
    camera front  angle=0 flash=key delay=52ms jitter=150us readout=3.5ms exposure=8ms
    camera side   angle=90 flash=key fallback=fill delay=50ms jitter=0us readout=4ms exposure=4.7ms
    jump   bride  at=5s

| Setting | Meaning |
|-|-|
| `delay` | From the trigger until the flash lights, or the camera's top row opens |
| `jitter` | How much later than that it may be, on any one occasion |
| `duration`, `recharge` | How long the flash is alight, and how long it then needs |
| `for` | The flash that a spare stands beside |
| `fallback` | A flash for the camera to move to if it doesn't fit its own. It can't be a spare, or the camera's own flash |
| `readout` | From the top row opening to the bottom row opening |
| `exposure` | How long each row stays open |
| `angle` | The camera's place on the ring, in degrees from 0 to 359.999 |
| `at` | When the jump is due, counted from the end of the tests |

Times are in `us`, `ms` or `s`, to a whole microsecond. Only the simulation sees `delay` and
`readout`. The planner has to measure them.

Lines end at LF. CRs at the very end of a line, or of the file, are harmless. Any other CR is a
mistake, even in a comment.

## Spares
The slowest flash sets the pace of the booth. A spare stands beside a flash, and fires while that
flash recharges. A flash may have any number of them. Cameras name the flash, never a spare.

    tmp/frozen-moment examples/spares.booth --out tmp/pictures

Among the lines that it prints are these:

    flash   trigger   light falls in    all rows open
    east     -0.869  -0.519 to 0.521  -1.440 to 1.442
    east-2   -0.759  -0.459 to 0.461  -1.440 to 1.442
    west-3   unused

    Left out spare west-3: it needs 6.010 ms, and the rows of camera new-phone are surely all open for 2.915 ms

    jump  name              due     caught  spares         waits for
       1  bride        5.000000   5.000000  -
       2  groom        7.000000   7.000000  east-2,west-2
       3  bridesmaid   9.000000   9.001390  -              flash east
       4  best-man    11.000000  12.001230  east-2,west-2  spare west-2

A spare can be used if it's sure to be alight at the instant, with all of its light within its
flash's "all rows open". In each jump, the flash fires if it's ready, and otherwise the first of its
ready spares in the file does. If none is ready, the jump waits for whichever is ready first. Spares
are tested like flashes, so they may lengthen the tests, but they cost nothing else.

## Fallbacks
A camera that's left out puts a gap in the orbit, though it might fit a shorter flash nearby. If its
line names a `fallback`, it moves to that flash when it fits that and not its own.

    tmp/frozen-moment examples/fallback.booth --out tmp/pictures

Among the lines that it prints are these:

    frame  camera  flash  trigger
        1  front   key    -57.818
        2  side    fill   -54.551
        3  back    key    -76.163

    Moved side to flash fill: its rows are surely all open for 0.865 ms, and flash key needs 2.020 ms

Every camera is tested with its own flash. Once it has moved, it counts as its fallback's camera, so
it can narrow that flash's "all rows open", rule out one of its spares, or make jumps wait for it.
A camera that fits neither flash is left out.

## Advice for a camera that's left out
The line under a camera that's left out says what would keep it. In examples/wedding.booth, two
cameras get such advice:

    Left out old-phone: its rows are surely all open for 0.000 ms, and flash east needs 1.040 ms
      More tests can't keep it. It would fit with exposure=35.970ms
    Left out webcam: its rows are surely all open for 0.000 ms, and flash west needs 1.270 ms
      More tests may keep it. It would fit with exposure=36.765ms

"May" means that the camera would fit for some delays that the measurements still allow, so a higher
`--tests` is worth a try. The exposure is the shortest that keeps it in the same booth with the same
options, and you can paste it into the booth file. None is given if the flash is too unsteady, or if
it would be over 3600 s.

If the camera has a fallback, its "Left out" line speaks of its own flash, but the advice goes by
whichever of the two does better. If the advised exposure would move it, the next line says so, and
gives the shortest that fits its own flash, if any up to 3600 s does. If both flashes need the same
exposure, it would stay. This is from examples/fallback.booth:

    Left out phone: its rows are surely all open for 0.000 ms, and flash key needs 2.020 ms
      More tests can't keep it. It would fit with exposure=6.762ms
      That would move it to flash fill. It would stay with flash key at exposure=8.172ms

An advised exposure is only just long enough for the flash, so it rules out any spare that needs
longer. If pasting it in alone would leave out a spare that has a trigger, the advice ends with a
line that names the first such spare in the file:

      That would leave out spare key-2

The advised exposure has no margin. Adding, removing or changing a flash or camera can change every
measurement, unless only exposures or fallbacks change. Above, webcam is kept with 36.765 ms, but an
unrelated flash can leave it out again. So check the report after any other change.

## What's proved
These hold for every booth and any jitter, in the simulation. There, a camera sees only one flash at
a time, so light that spills from another, such as the one that a moved camera has left, isn't
covered. They're about runs that finish: that the program never panics isn't proved.

### The booth and its measurements
- If a booth file is accepted, each of its cameras is in the booth once, with the flash and any
  fallback that its line names. The cameras are sorted by angle and the jumps by time, and sorting
  doesn't reorder ties.
- In an accepted file, nothing follows a CR on its line but more CRs, so none hides a line.
- Each spare is for an earlier flash, no camera or spare names a spare, and no camera falls back on
  its own flash.
- The measured bounds always contain each device's real delays.

### The frames
- Every row of every frame is open for all of its light. That comes from the camera's flash (the
  fallback, if it has moved), or from the spare that fires in that flash's place.
- Every frame's light is on at the jump's instant. A frame is drawn at the middle of its light, so
  frames can still be apart in time. A shot's "apart at most" is exactly the widest such gap.
- Each light falls in the plan's "light falls in", and all of its cameras' rows are open throughout
  "all rows open". Both are exactly what the measurements allow.
- Every camera that isn't left out gives exactly one frame of a jump, in order around the ring.
- The times for which an orbit shows its frames add up to 2 to 3 s, for up to 125 frames.

### What's moved or left out
- A camera fits a flash if, by the measurements, some triggers make sure that the flash is alight at
  the instant and that every row gets all of it. A camera moves only to its fallback, and only if it
  doesn't fit its own flash. It's left out only if it fits neither. The reason is the right one.
- If the advice is that more tests can't keep a camera, no number of tests and no seed keeps it,
  with either flash. It says "may" exactly when the rule in NOTES.md does.
- A spare of a used flash is left out only if, by the measurements, no trigger fits it, and then the
  reason, camera and figures are right. Otherwise its trigger is as near as will fit to the one that
  it would get as a flash.

### The timetable
- In each jump, exactly one of a used flash and its spares fires: the first in the file that the
  measurements say is ready. If a flash has no cameras left, neither it nor its spares fire.
- No flash or spare is triggered before it has really recharged, and no camera while it's busy, in
  the tests or the jumps. In a test, a camera counts as free once the light is out, even if its
  shutter hasn't opened yet.
- Each jump is caught as soon as it's due and the measurements say that the booth is ready: every
  kept camera is free, and each used flash or one of its usable spares has recharged.
- The first jump waits only for the tests to end and the devices to be really ready. A later one may
  wait longer than it turns out to need, but by no more than the widest measured bounds of a device
  that it could use.
- The device that a jump "waits for" is one that it uses, and that held it up.

### Changing the booth
These hold as long as the measurements stay the same. That they do is only tested.
- The advised exposure keeps the camera, and no shorter one does, with either flash. If none is
  advised, no exposure up to 3600 s keeps it.
- The advised exposure moves the camera exactly when the advice says so. Then the exposure that's
  said to let it stay is the shortest that does, and if there's none, none up to 3600 s does.
- The advised exposure, pasted in alone, costs a spare its trigger exactly when the advice names
  one, and that's the first such spare in the file.
- A camera that's kept without fallbacks is kept with them, with the same flash and trigger.
- With the same triggers, and tests that take just as long, using the spares makes no jump later.

## What's only tested
The proofs stop at the values that the stages work out. What's printed and drawn from them is only
tested, and so is everything else in this list.
- A valid booth file is accepted, its numbers, spares and jumps are read rightly, and each mistake
  gets the right message.
- More tests narrow the measured bounds, and the tests check how quickly. It's proved only that the
  search can't get stuck if its tests land just where it aims them. A camera whose time to spare is
  less than its jitter may be left out after 64 tests, and kept after 1,000.
- A camera's exposure doesn't affect the measurements, and the printed one keeps the camera when
  it's pasted in, with just the move and the lost spare that are printed. "May keep it" means that
  some delays which are still possible would fit.
- Against the same booth without its spares, the measurements, triggers and kept cameras are the
  same, and no jump is caught later.
- `fallback` settings don't affect the measurements.
- When several devices hold a jump up equally, it "waits for" the one that NOTES.md says.
- The command hands the booth and its options to the stages, and shoots every jump.
- The right pictures are listed as "Not from this run", and they're left as they were.
- The report's text is right, including the names of what's left out, moved or waited for, and the
  names and order of the spares that fire.
- The renderer agrees with a plain version, a well-timed frame has no black pixel, and each camera
  has its place on the ring. A separate reader checks the GIFs, their timing and the order of their
  frames.
- Rendering holds one row of pixels for each camera that's being drawn, and one shared row of
  depths. A test measures what's held whenever a piece of a picture is passed on, closely enough to
  show one row too many in the widest frames. Between those moments, it's only tested to be within a
  limit that's smaller than one frame. The whole command's memory was measured by hand: a frame of a
  billion pixels took 18 s for both files, in under 14 MB. The sample booth takes 0.06 s.

## The code
These are the modules in src/, in the order that a run uses them.

| Module | What it does |
|-|-|
| main | Reads the options and runs the stages. No other module reads or writes anything. |
| booth | Reads the booth file. |
| hardware | Simulates the cameras and flashes. |
| measure | Measures their delays with test flashes. |
| plan | Works out the triggers. Its parts in src/plan/ fit the cameras, fit the spares and give the advice. |
| schedule | Makes the timetable. |
| shoot | Carries out each jump on the simulated devices. |
| album | Names the two pictures, and makes them with scene, render, colors and gif. |
| report | Words each section of the report. |
| units | Reads and writes times and angles, for booth and report. |

A module's tests are beside it, in a .tests file of the same name. src/end_to_end/ tests the whole
command, with a file for each subject, and test/run.sh runs the built command on the examples and on
very large booths. These two lines check everything:

    stet prove --thorough
    stet test --thorough --scripts
