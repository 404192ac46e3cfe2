# Notes

## Open questions
SPEC.md is a brief, so these were decided here. The owner may want them otherwise.
- **Is jitter known?** No number of test flashes can rule out a rare late trigger. So each device's
  jitter is taken from its data sheet, and its delay and readout are measured. The uncertainty that
  a plan allows for is the jitter, plus whatever the tests left open.
- **What is "the same instant"?** Every flash has to be alight at one microsecond, the top of the
  jump. A flash that's too unsteady to promise that isn't fired, and its cameras are left out. Each
  frame is drawn at the middle of its own flash, so frames can differ by about the flashes' jitter.
  That has no limit: two 200 ms flashes with 150 ms of jitter gave frames 55 ms apart. The
  alternative is a limit, beyond which a flash isn't fired.
- **When is a camera free after a test photo?** As soon as the light is out, because letting go of
  the bulb is taken to cancel the photo. So with a flash that recharges at once, a camera with a
  900 ms delay gets three tests in 0.7 s. The alternative is to wait until the camera says that it
  has finished, which would make those tests take longer.
- **Should a near miss get more tests?** Every booth gets the number in `--tests`, so a camera that
  only just fits can be left out, and the report doesn't say that more tests might keep it. The
  alternative is to test until each camera surely fits or surely doesn't, at a recharge for each.
- **Does a camera see other flashes?** No. It has one assigned flash, and the booth is otherwise dark.
- **What if a flash is still recharging when a jump is due?** The jump waits. No camera is dropped
  to keep a jump on time.

## Rules that must always hold
1. No picture has a dark band: a flash fires only when every row of its cameras is open, however
   the measured uncertainty falls.
2. The measurements never promise too much: a device's real delay is always within them.
3. Every camera catches the same instant of the jump.
4. No flash is triggered before it has recharged, and no jump waits longer than it has to.
5. A camera is left out only if, by the measurements, it can't fit, and then it's named.
6. The frames that remain keep their order around the ring.
7. Rendering holds no more than one row of pixels for each camera.

## Other rules
- Test flashes are exempt from rule 1. They're timed to light only part of a frame, in bulb mode,
  and a light sensor times the flash itself. Every flash is tested, even one with no cameras.
- A flash whose cameras are all left out isn't fired for a jump, and no jump waits for it.
- Cameras at the same angle, and jumps due at the same time, keep the file's order.
- A booth file is UTF-8, and its lines end with LF or CR LF. A CR by itself doesn't end a comment.
- Names are made of A-Z, a-z, 0-9, - and _. Two flashes or two cameras can't share one, but jumps can.
- A device's times are at most an hour, a jump is due within a year, and there are at most a million
  tests. These limits only keep the clock from overflowing.
- A frame's sides are 2 to 65,535 pixels. A sheet that would be larger than that is refused, with
  exit code 2, before any picture is saved.
- A picture is named by its jump's number in the timetable and its name. It replaces a file of that
  name, even the booth file, but not a link. Other files in the folder are left alone.
- An orbit takes about 2.5 s (from 2 to 3), or longer with over 125 frames, and shows each frame for
  the same time.
