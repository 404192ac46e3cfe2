# Frozen Moment Camera Ring

A simulated party booth, where a guest jumps and the picture circles them in midair. The command
measures a ring of mismatched cameras and flashes with test flashes, works out triggers so that they
all catch one instant, fits the jumps around the flashes' recharging, and renders what each camera
saw.

    stet build -o tmp/frozen-moment
    tmp/frozen-moment examples/wedding.booth --out tmp/pictures

It prints the measurements, the triggers and the timetable. Among them are these lines:

    flash  trigger   light falls in    all rows open
    south   -1.542  -0.346 to 0.348  -0.627 to 0.629

    Left out old-phone: its rows are surely all open for 0.000 ms, and flash east needs 1.040 ms

    jump  name              due     caught  waits for
       2  bridesmaid   7.000000   9.001390  flash east

Open tmp/pictures/1-bride-orbit.gif in a browser to circle the first jump. 1-bride-sheet.gif has the
same frames side by side.

| Option | Meaning |
|-|-|
| `-o`, `--out FOLDER` | Where to save the pictures. Without it, there's only the report |
| `--width N`, `--height N` | A frame's size in pixels, 160 by 200 unless given |
| `--tests N` | How many times to test each flash, 64 unless given. More tests leave less in doubt, so more cameras may fit |
| `--seed N` | Chooses the simulated jitter. The same seed gives the same run |

It exits with 0 if any camera fits, 1 if none does, 2 for bad input, and 3 if it can't write.

## The booth file

    # Every setting is required. A flash has to come before the cameras that use it.
    flash  key    delay=60us jitter=10us duration=800us recharge=2.5s
    camera front  angle=0 flash=key delay=52ms jitter=150us readout=3.5ms exposure=8ms
    jump   bride  at=5s

| Setting | Meaning |
|-|-|
| `delay` | From the trigger until the flash lights, or the camera's top row opens |
| `jitter` | How much later than that it may be, on any one occasion |
| `duration`, `recharge` | How long the flash is alight, and how long it then needs |
| `readout` | From the top row opening to the bottom row opening |
| `exposure` | How long each row stays open |
| `angle` | The camera's place on the ring, in degrees from 0 to 359.999 |
| `at` | When the jump is due, counted from the end of the tests |

Times are in `us`, `ms` or `s`, to a whole microsecond. Only the simulation sees `delay` and
`readout`. The planner has to measure them.

## What's proved
These hold for every booth and any jitter, in the simulation.
- The measured bounds always contain each device's real delays. That they're also tight is only tested.
- Every row of every frame is open for the whole of its flash.
- Every frame's flash is alight at the jump's instant.
- A camera is left out only if, by the measurements, no triggers could promise those two things.
  Every other camera gives exactly one frame of each jump.
- The cameras are sorted by angle, and a jump's frames keep the cameras' order.
- Each jump gets the first moment, from when it's due, at which the measurements say that every
  flash has recharged and every camera is free.

## What's checked at run time, or only tested
- The simulated rig checks every trigger, in the tests and the jumps alike, and panics if a flash is
  still recharging or a camera is busy. That the test flashes wait long enough, and that the first
  jump waits for the last of them, is only checked that way and tested.
- Reading the booth file and the report, including the names of cameras left out, are tested.
- The pictures are tested: the renderer against a plain version, and the GIFs and the order of their
  frames with a separate reader.
- Rendering holds one row of pixels for each camera that's being drawn, and one shared row of depths.
  A test draws within a memory limit that's smaller than one frame. Measured by hand, a frame of a
  billion pixels took 18 s for both files, in under 14 MB. The sample booth takes 0.06 s.

## The code
In the order that a run uses them, src/ has booth (the file), hardware (the simulation), measure,
plan, schedule, shoot, and then album, which makes the pictures with scene, render, colors and gif.
