# Notes

## Open questions
None.

## Rules that must always hold
1. No picture has a dark band: a flash, or a spare in its place, fires only when every row of its
   cameras is open, however the measured uncertainty falls. A camera that moves to its fallback
   counts as that flash's camera, here and in every rule below that isn't about the tests.
2. The measurements never promise too much: a device's real delay is always within them.
3. Every camera catches the same instant of the jump: every flash or spare that's fired is alight at
   one microsecond.
4. No flash or spare is triggered before it has recharged, and no jump waits longer than it has to.
5. A camera is left out only if, by the measurements, it fits neither its own flash nor its
   fallback, and then it's named.
6. The frames that remain keep their order around the ring.
7. Rendering holds no more than one row of pixels for each camera.
8. If the report says that more tests can't keep a camera, no number of tests and no seed keeps it,
   with either flash.
9. With the exposure that the report gives, and the same options, the camera is kept. With a
   microsecond less, it isn't, with either flash. So a camera's exposure must never affect the
   measurements.
10. Spares cost nothing but testing time. Against the same booth without its spares, with the same
    options, every camera and flash has the same measurements and trigger, the same cameras are
    kept, and no jump is caught later. So a spare must never use up another device's jitter.
11. In each jump, exactly one of a used flash and its spares fires.
12. A fallback never costs a camera. Each one that's kept without any `fallback` settings is kept
    with them, with the same flash and trigger. So a fallback must never affect the measurements.
13. A CR never hides a line of the booth file.
14. If an advised exposure is pasted in alone, with the same options, the camera moves, or a spare
    that had a trigger is lost, exactly when the report said so.

## Other rules
### The tests
- Test flashes are exempt from rule 1. They're timed to light only part of a frame, in bulb mode,
  and a light sensor times the flash itself. Each device's jitter comes from its data sheet.
- Every flash and spare is tested in every round, even one with no cameras. No more rounds are run
  than `--tests` asks for, even for a near miss.

### The plan
- A flash that's too unsteady to be sure of the instant isn't fired. Short of that, there's no limit
  on how far apart a shot's frames can be, which is about the flashes' jitter.
- The advice goes by the measurements and the data sheets alone. It says that more tests may keep a
  camera exactly when its flash's jitter is less than the flash's duration, and its exposure is at
  least the sum of its shortest possible readout, its jitter, the flash's duration and the flash's
  jitter. The shortest possible readout is the earliest "bottom row opens", less the latest "top row
  opens", plus the camera's jitter, or 0 if that's negative. It's enough that this holds of the
  camera's own flash, or of its fallback.
- A spare that can be used has its trigger in the report, even if no jump needs it. The spares of an
  unused flash are shown as unused, and get no "Left out" line.
- A spare that's left out is named after the cameras that are left out or moved, in the file's
  order, with no advice. Unless it's too unsteady, its line names its flash's kept camera whose rows
  are surely all open for the shortest time, or the first around the ring in a tie. The line's two
  figures can be equal, since "all rows open" can be a microsecond off center, and so a very
  unsteady spare can fill it exactly and still miss the instant.

### The timetable
- Jumps are timed in order. None is changed to help a later one, and no camera is dropped to keep
  one on time. A flash or spare recharges from its own last firing, in a test or a jump.
- If several devices hold a jump up equally, it "waits for" the first flash in the file, or the
  spare that fires in that flash's place. Failing that, it waits for the first camera around the
  ring.

### The booth file
- A booth file is UTF-8. Only its first mistake is reported, and a stray CR comes before any other
  mistake on its line.
- Names are made of A-Z, a-z, 0-9, - and _. No two of the flashes and spares can share one, nor can
  two cameras, but jumps can.
- A device's times are at most an hour, a jump is due within a year, and there are at most a million
  tests. These limits only keep the clock from overflowing.

### The pictures
- A frame's sides are 2 to 65,535 pixels. A sheet that would be larger than that is refused, with
  exit code 2, before any picture is saved.
- A picture replaces a file of its name, even the booth file, but not a link. Other files in the
  folder are left alone. "Not from this run" goes by the name alone, so it can list a link or a
  subfolder.
