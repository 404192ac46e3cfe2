# Frozen Moment Camera Ring

A simulated party booth, where a guest jumps and the picture circles them in midair. The command
measures a ring of mismatched cameras and flashes with test flashes, works out triggers so that they
all catch one instant, fits the jumps around the flashes' recharging, and renders what each camera
saw.

    stet build -o tmp/frozen-moment
    tmp/frozen-moment examples/wedding.booth --out tmp/pictures

It prints the measurements, the triggers and the timetable. Among them are these lines:

    flash  trigger   light falls in    all rows open
    south   -1.542  -0.346 to 0.348  -0.629 to 0.631

    Left out old-phone: its rows are surely all open for 0.000 ms, and flash east needs 1.040 ms
      More tests can't keep it. It would fit with exposure=35.970ms
    Left out webcam: its rows are surely all open for 0.000 ms, and flash west needs 1.270 ms
      More tests may keep it. It would fit with exposure=36.765ms

    jump  name              due     caught  waits for
       2  bridesmaid   7.000000   9.001390  flash east

The line under a camera that's left out says what would keep it. "May" means that it would fit for
some delays that the measurements still allow, so a higher `--tests` is worth a try. The exposure is
the shortest that keeps it in the same booth with the same options, and can be pasted into the booth
file. There's none if the flash is too unsteady, or if it would be over 3600 s. For a camera with a
fallback, the advice goes by whichever of its two flashes does better.

The advised exposure has no margin. Adding, removing or changing a flash or camera can change every
measurement, unless only exposures or fallbacks change. Here, webcam is kept with 36.765 ms, but an
unrelated flash can leave it out again. So check the report after any other change.

Open tmp/pictures/1-bride-orbit.gif in a browser to circle the first jump. 1-bride-sheet.gif has the
same frames side by side.

Older pictures in the folder aren't removed. If a run saves pictures and succeeds, the report ends
with any other names there that look like a picture's, in byte order:

    Not from this run: 1-bride-orbit.gif

Such a name is digits, `-`, a jump's name, and `-orbit.gif` or `-sheet.gif`. Subfolders aren't
searched. If the folder can't be listed, the report adds nothing.

| Option | Meaning |
|-|-|
| `-o`, `--out FOLDER` | Where to save the pictures. Without it, there's only the report |
| `--width N`, `--height N` | A frame's size in pixels, 160 by 200 unless given |
| `--tests N` | How many times to test each flash, 64 unless given. More tests leave less in doubt, so more cameras may fit |
| `--seed N` | Chooses the simulated jitter. The same seed gives the same run |

It exits with 0 if any camera fits, 1 if none does, 2 for bad input, and 3 if it can't write.

## The booth file

    # Every setting but fallback is required. A flash has to come before the lines that name it.
    flash  key    delay=60us jitter=10us duration=800us recharge=2.5s
    spare  key-2  for=key delay=300us jitter=20us duration=900us recharge=3s
    flash  fill   delay=60us jitter=10us duration=600us recharge=3s
    camera front  angle=0 flash=key delay=52ms jitter=150us readout=3.5ms exposure=8ms
    camera side   angle=90 flash=key fallback=fill delay=50ms jitter=0us readout=4ms exposure=4.7ms
    jump   bride  at=5s

| Setting | Meaning |
|-|-|
| `delay` | From the trigger until the flash lights, or the camera's top row opens |
| `jitter` | How much later than that it may be, on any one occasion |
| `duration`, `recharge` | How long the flash is alight, and how long it then needs |
| `for` | The flash that a spare stands beside |
| `fallback` | A flash for the camera to move to if it doesn't fit its own. It can't be a spare, or the camera's own flash |
| `readout` | From the top row opening to the bottom row opening |
| `exposure` | How long each row stays open |
| `angle` | The camera's place on the ring, in degrees from 0 to 359.999 |
| `at` | When the jump is due, counted from the end of the tests |

Times are in `us`, `ms` or `s`, to a whole microsecond. Only the simulation sees `delay` and
`readout`. The planner has to measure them.

Lines end at LF. CRs at the very end of a line, or of the file, are harmless. Any other CR is a
mistake, even in a comment.

## Spares
The slowest flash sets the pace of the booth. A spare stands beside a flash, and fires while that
flash recharges. A flash may have any number of them. Cameras name the flash, never a spare.

    tmp/frozen-moment examples/spares.booth --out tmp/pictures

Among the lines that it prints are these:

    flash   trigger   light falls in    all rows open
    east     -0.869  -0.519 to 0.521  -1.440 to 1.442
    east-2   -0.759  -0.459 to 0.461  -1.440 to 1.442
    west-3   unused

    Left out spare west-3: it needs 6.010 ms, and the rows of camera new-phone are surely all open for 2.915 ms

    jump  name              due     caught  spares         waits for
       1  bride        5.000000   5.000000  -
       2  groom        7.000000   7.000000  east-2,west-2
       3  bridesmaid   9.000000   9.001390  -              flash east
       4  best-man    11.000000  12.001230  east-2,west-2  spare west-2

A spare can be used if it's sure to be alight at the instant, with all of its light within its
flash's "all rows open". In each jump, the flash fires if it's ready, and otherwise the first of its
ready spares in the file does. If none is ready, the jump waits for whichever is ready first. Spares
are tested like flashes, so they may lengthen the tests, but they cost nothing else.

An advised exposure is only just long enough for the flash, so it rules out any spare that needs
longer. If pasting it in alone would leave out a spare that has a trigger, the advice ends with a
line that names the first such spare in the file:

      That would leave out spare key-2

## Fallbacks
A camera that's left out puts a gap in the orbit, though it might fit a shorter flash nearby. If its
line names a `fallback`, it moves to that flash when it fits that and not its own.

    tmp/frozen-moment examples/fallback.booth --out tmp/pictures

Among the lines that it prints are these:

    frame  camera  flash  trigger
        1  front   key    -57.818
        2  side    fill   -54.551
        3  back    key    -76.163

    Moved side to flash fill: its rows are surely all open for 0.865 ms, and flash key needs 2.020 ms
    Left out phone: its rows are surely all open for 0.000 ms, and flash key needs 2.020 ms
      More tests can't keep it. It would fit with exposure=6.762ms
      That would move it to flash fill. It would stay with flash key at exposure=8.172ms

Every camera is tested with its own flash. Once it has moved, it counts as its fallback's camera, so
it can narrow that flash's "all rows open", rule out one of its spares, or make jumps wait for it.
A camera that fits neither is left out. Its line speaks of its own flash, but the advice counts
both. If the advised exposure would move it, the next line says so, and gives the shortest that fits
its own flash, if any up to 3600 s does. If both flashes need the same exposure, it would stay.

## What's proved
These hold for every booth and any jitter, in the simulation. There, a camera sees only one flash at
a time, so light that spills from another, such as the one that a moved camera has left, isn't
covered. They're about runs that finish: that the program never panics isn't proved.

The booth and its measurements:
- If a booth file is accepted, each of its cameras is in the booth once, with the flash and any
  fallback that its line names. The cameras are sorted by angle and the jumps by time, and sorting
  doesn't reorder ties.
- In an accepted file, nothing follows a CR on its line but more CRs, so none hides a line.
- Each spare is for an earlier flash, no camera or spare names a spare, and no camera falls back on
  its own flash.
- The measured bounds always contain each device's real delays.

The frames:
- Every row of every frame is open for all of its light. That comes from the camera's flash (the
  fallback, if it has moved), or from the spare that fires in that flash's place.
- Every frame's light is on at the jump's instant. A frame is drawn at the middle of its light, so
  frames can still be apart in time. A shot's "apart at most" is exactly the widest such gap.
- Each light falls in the plan's "light falls in", and all of its cameras' rows are open throughout
  "all rows open". Both are exactly what the measurements allow.
- Every camera that isn't left out gives exactly one frame of a jump, in order around the ring.
- The times for which an orbit shows its frames add up to 2 to 3 s, for up to 125 frames.

What's moved or left out:
- A camera fits a flash if, by the measurements, some triggers make sure that the flash is alight at
  the instant and that every row gets all of it. A camera moves only to its fallback, and only if it
  doesn't fit its own flash. It's left out only if it fits neither. The reason is the right one.
- If the advice is that more tests can't keep a camera, no number of tests and no seed keeps it,
  with either flash. It says "may" exactly when the rule in NOTES.md does.
- A spare of a used flash is left out only if, by the measurements, no trigger fits it, and then the
  reason, camera and figures are right. Otherwise its trigger is as near as will fit to the one that
  it would get as a flash.

The timetable:
- In each jump, exactly one of a used flash and its spares fires: the first in the file that the
  measurements say is ready. If a flash has no cameras left, neither it nor its spares fire.
- No flash or spare is triggered before it has really recharged, and no camera while it's busy, in
  the tests or the jumps. In a test, a camera counts as free once the light is out, even if its
  shutter hasn't opened yet.
- Each jump is caught as soon as it's due and the measurements say that the booth is ready: every
  kept camera is free, and each used flash or one of its usable spares has recharged.
- The first jump waits only for the tests to end and the devices to be really ready. A later one may
  wait longer than it turns out to need, but by no more than the widest measured bounds of a device
  that it could use.
- The device that a jump "waits for" is one that it uses, and that held it up.

Changing the booth, as long as the measurements stay the same, which is only tested:
- The advised exposure keeps the camera, and no shorter one does, with either flash. If none is
  advised, no exposure up to 3600 s keeps it.
- The advised exposure moves the camera exactly when the advice says so. Then the exposure that's
  said to let it stay is the shortest that does, and if there's none, none up to 3600 s does.
- The advised exposure, pasted in alone, costs a spare its trigger exactly when the advice names
  one, and that's the first such spare in the file.
- A camera that's kept without fallbacks is kept with them, with the same flash and trigger.
- With the same triggers, and tests that take just as long, using the spares makes no jump later.

## What's only tested
The proofs stop at the values that the stages work out. What's printed and drawn from them is
tested.
- Reading the booth file: that a valid one is accepted, that its numbers, spares and jumps are read
  rightly, and the messages for mistakes.
- That more tests narrow the measured bounds, and how quickly. It's proved only that the search
  can't get stuck if its tests land just where it aims them. A camera whose time to spare is less
  than its jitter may be left out after 64 tests, and kept after 1,000.
- That a camera's exposure doesn't affect the measurements, and that the printed one keeps the
  camera when it's pasted in, with just the move and the lost spare that are printed. Also, that
  "may keep it" means that some delays which are still possible would fit.
- That against the same booth without its spares, the measurements, triggers and kept cameras are
  the same, and no jump is caught later.
- That `fallback` settings don't affect the measurements.
- Which device a jump "waits for" when several hold it up equally.
- That the command hands the booth and its options to the stages, and shoots every jump.
- Which pictures are listed as "Not from this run", and that they're left as they were.
- The report's text, including the names of what's left out, moved or waited for, and the names and
  order of the spares that fire.
- The pictures: the renderer against a plain version, that a well-timed frame has no black pixel,
  each camera's place on the ring, and the GIFs, their timing and the order of their frames with a
  separate reader.
- Rendering holds one row of pixels for each camera that's being drawn, and one shared row of
  depths. A test measures what's held whenever a piece of a picture is passed on, closely enough to
  show one row too many in the widest frames. Between those moments, it's only tested to be within a
  limit that's smaller than one frame. The whole command's memory was measured by hand: a frame of a
  billion pixels took 18 s for both files, in under 14 MB. The sample booth takes 0.06 s.

## The code
In the order that a run uses them, src/ has booth (the file), hardware (the simulation), measure,
plan, schedule, shoot, and then album, which makes the pictures with scene, render, colors and gif.
