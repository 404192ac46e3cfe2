# Notes

## Open questions
None.

## Rules that must always hold
1. No picture has a dark band: a flash, or a spare in its place, fires only when every row of its
   cameras is open, however the measured uncertainty falls. A camera that moves to its fallback
   counts as that flash's camera, here and in every rule below that isn't about the tests.
2. The measurements never promise too much: a device's real delay is always within them.
3. Every camera catches the same instant of the jump: every flash or spare that's fired is alight at
   one microsecond.
4. No flash or spare is triggered before it has recharged, and no jump waits longer than it has to.
5. A camera is left out only if, by the measurements, it fits neither its own flash nor its
   fallback, and then it's named.
6. The frames that remain keep their order around the ring.
7. Rendering holds no more than one row of pixels for each camera.
8. If the report says that more tests can't keep a camera, no number of tests and no seed keeps it,
   with either flash.
9. With the exposure that the report gives, and the same options, the camera is kept. With a
   microsecond less, it isn't, with either flash. So a camera's exposure must never affect the
   measurements.
10. Spares cost nothing but testing time. Against the same booth without its spares, with the same
    options, every camera and flash has the same measurements and trigger, the same cameras are
    kept, and no jump is caught later. So a spare must never use up another device's jitter.
11. In each jump, exactly one of a used flash and its spares fires.
12. A fallback never costs a camera. Each one that's kept without any `fallback` settings is kept
    with them, with the same flash and trigger. So a fallback must never affect the measurements.
13. A CR never hides a line of the booth file.
14. If an advised exposure is pasted in alone, with the same options, the camera moves, or a spare
    that had a trigger is lost, exactly when the report said so.

## Other rules
- Each device's jitter comes from its data sheet, and its delay and readout are measured. A plan
  allows for the jitter, plus whatever the tests left open.
- Each frame is drawn at the middle of its own flash, so frames can differ by about the flashes'
  jitter. That has no limit, since each shot reports how far apart its frames are. A flash that's
  too unsteady to be sure of the instant isn't fired, and its cameras are left out.
- In a test, a camera is free once the light is out, even if its shutter hasn't opened yet.
- In a test, a camera sees only its own flash. In a jump, it sees only the flash in its row of the
  report, or the spare that fires in that flash's place.
- A camera moves whenever it fits only its fallback, even if that leaves out one of the fallback's
  spares or makes a jump later.
- A jump waits for a recharge, and no camera is dropped to keep it on time.
- No more tests are run than `--tests` asks for, even for a near miss. Instead, each "Left out" line
  is followed by a line of advice, which goes by the measurements and the data sheets alone.
- The advice says that more tests may keep a camera exactly when its flash's jitter is less than the
  flash's duration, and its exposure is at least the sum of its shortest possible readout, its
  jitter, the flash's duration and the flash's jitter. The shortest possible readout is the earliest
  "bottom row opens", less the latest "top row opens", plus the camera's jitter, or 0 if that's
  negative. It's enough that this holds of the camera's own flash, or of its fallback.
- The advice then gives the shortest exposure at which the same measurements would keep the camera,
  with its own flash or its fallback, unless each is too unsteady or needs over 3600 s.
- Test flashes are exempt from rule 1. They're timed to light only part of a frame, in bulb mode,
  and a light sensor times the flash itself. Every flash is tested, even one with no cameras.
- A flash whose cameras are all left out or moved away isn't fired for a jump, and no jump waits for
  it.
- A spare is tested in every round, like a flash with no cameras.
- A spare can be used if some trigger makes it surely alight at the instant, with all of its light
  within its flash's "all rows open". It gets the nearest such trigger to the one that it would get
  as a flash, and its row shows that even if no jump needs it.
- A spare that can't be used is named after the cameras that are left out or moved, in the file's
  order, with no advice. Unless it's too unsteady, its line names its flash's kept camera whose rows
  are surely all open for the shortest time, or the first around the ring in a tie. The spares of an
  unused flash are unused, and get no line.
- "All rows open" can be a microsecond off center, so a very unsteady spare can fill it exactly and
  still miss the instant. It's left out with the usual line, which then gives two equal figures.
- Jumps are timed in order, and none is changed to help a later one. A flash or spare recharges from
  its own last firing, in a test or a jump.
- If several devices hold a jump up equally, it "waits for" the first flash in the file, or the
  spare that fires in that flash's place. Failing that, it waits for the first camera around the
  ring.
- Cameras at the same angle, and jumps due at the same time, keep the file's order.
- A booth file is UTF-8. Only its first mistake is reported, and a stray CR comes before any other
  mistake on its line.
- Names are made of A-Z, a-z, 0-9, - and _. No two of the flashes and spares can share one, nor can
  two cameras, but jumps can.
- A device's times are at most an hour, a jump is due within a year, and there are at most a million
  tests. These limits only keep the clock from overflowing.
- A frame's sides are 2 to 65,535 pixels. A sheet that would be larger than that is refused, with
  exit code 2, before any picture is saved.
- A picture is named by its jump's number in the timetable and its name. It replaces a file of that
  name, even the booth file, but not a link. Other files in the folder are left alone.
- "Not from this run" goes by the name alone, so it can list a link or a subfolder.
- An orbit takes about 2.5 s (from 2 to 3), or longer with over 125 frames, and shows each frame for
  the same time.
