# Reviews

## 2027-01-09, at 0870aed
No bug found.

### What was tried
- 81,000 random booths through the built command, against a separate model of the printed report.
  They had times from microseconds to an hour, ties, zeros, spares, fallbacks, names like `flash`
  and `unused`, CR LF, extreme seeds, and 1 to 500 tests. The bounds, triggers, notes, advice and
  timetable all checked out. Each booth was run again without its spares and without its fallbacks
  (rules 10 and 12), and 55,000 advised exposures were pasted in, also a microsecond short (rule 9).
- Odd numbers (`1,5ms`, `1e3us`, `-0us`, each limit), UTF-16 and Latin-1, a booth cut at every byte,
  one given twice, one from a pipe, and the report piped back in.
- `--out` through links, onto links, hard links, a pipe and the booth file, with very long jump
  names, three runs into one folder at once, and a run that's interrupted and repeated.
- About 680 GIFs, from 2 by 2 to 1920 by 1080, read with Go's decoder. All were valid, and no orbit
  had a black pixel.
- 500,000 cameras, 100,000 flashes, 100,000 spares, 200,000 jumps and a million tests each took
  under 2 s, without pictures. A frame of a billion pixels took 17 s, in under 14 MB.

### For the owner to decide
NOTES.md allows each of these, so none counts as a bug, but each could hurt a user.

1. **A moved camera is assumed not to see the flash that it left.** In examples/fallback.booth,
   `side` is tested with `key`, so `key` does reach it. In a jump, `key` still fires for the other
   cameras, from -1.009 to 1.011 ms, but the rows of `side` are surely all open only from -0.431 to
   0.434 ms. In a real booth its rows would get unequal shares of `key`, and the frame would have
   bands. The simulation draws it evenly lit. Should a camera move while its own flash still fires?
2. **Following the advice can make the booth much slower, and the advice doesn't say so.** This
   bears on the open question in NOTES.md.

       flash key delay=0us jitter=0us duration=2ms recharge=1s
       flash fill delay=0us jitter=0us duration=600us recharge=60s
       camera front angle=0 flash=key delay=50ms jitter=0us readout=4ms exposure=8ms
       camera side angle=90 flash=key fallback=fill delay=50ms jitter=0us readout=4ms exposure=4.5ms
       jump a at=60s
       jump b at=62s
       jump c at=64s

   The "Left out" line names only `key`, and advises `exposure=4.600ms`. With that, `side` moves to
   `fill`, and jump c is caught at 180 s. With 6 ms it stays with `key`, and every jump is on time.
3. **A second run leaves the first run's pictures among its own.** Run examples/fallback.booth with
   `--out`, add `jump aunt at=0s`, and run it again. The folder then has both 1-bride-orbit.gif and
   2-bride-orbit.gif, which differ, and nothing says that the first is out of date.
4. **A lone CR in a comment loses the next line without a word.** With
   `jump bride at=5s # first<CR>jump lost at=6s`, the second jump isn't shot, and it exits with 0. A
   file whose lines all end in CR, and which starts with a comment, gets "no camera fits".
5. **Frames can be visibly apart.** Two flashes with `jitter=400ms duration=500ms`, each with a
   camera at angle 0 and `exposure=3s`, gave frames 146 ms apart, in different poses. The "Shot" line
   gives the figure, but no warning. It takes far more jitter than the examples have.

## 2027-01-09, at 0c9c1c3
No bug found. This review looked where the one above didn't.

### What was tried
- What the pictures show. Two sheets were checked by eye, for the way round the ring and the pose.
  In 700 random booths with spares and fallbacks, every orbit's frames equaled its sheet's. With
  steady flashes, 878 frames each equaled that of a lone camera at the same angle.
- About 3,400 GIFs through a strict decoder, which also checks the end code and for stray bytes.
  Some pictures ended just as the codes grew wider, or as the code table filled.
- The same 700 booths without their fallbacks, against a build of 6599a8c, from before the ticket.
  The reports and pictures were the same, byte for byte.
- How well the tests measure: 180,000 cameras that really fit, with delays from 1 us to an hour, and
  flashes both steadier and less steady than their cameras. With time to spare of twice the larger
  jitter, 64 tests kept every one. With a quarter of it, 1,000 tests kept 99.8%, and 20,000 kept
  all. None was told that more tests can't keep it.
- The command line: options that are repeated, misspelled, empty or out of range, and paths with
  `..`, newlines or bytes that aren't UTF-8. Also a limit on file size, a folder in a picture's
  place, and closed standard streams. No partial picture was left. One message is poor:
  `--out no/../v`, where `no` doesn't exist, says "access is denied" and mentions package.stet.
- With pictures, 1,000 jumps of the wedding booth took 21 s, and a ring of 3,600 cameras took 4 s.
  Without them, 5,000 cameras with 5,000 spares and 10,000 jumps took under 1 s.

### For the owner to decide
No rule forbids these, so neither counts as a bug, but each could hurt a user. The five above are
still open.

6. **Adding a flash to fall back on can cost a camera that has nothing to do with it.** Rule 12
   covers the `fallback` setting, but not the new `flash` line that it may need. In
   examples/wedding.booth, give `webcam` its advised `exposure=36.765ms`, and it's kept. Then add
   this after the other flashes, and give `old-phone` the setting `fallback=fill`:

       flash fill delay=60us jitter=10us duration=600us recharge=3s

   Now `webcam` is left out again, and is advised 36.773 ms. Adding the line by itself does the
   same, since it changes the other devices' measurements, as a spare's line never does. The advised
   exposure has no margin: 143 of the seeds from 2 to 201 lose `webcam` too. Should a new flash
   leave the other measurements alone, or should README.md say that the advice needs the same
   devices?
7. **Following the advice can rule out a spare, and the advice doesn't say so.** This is like 2, but
   needs no fallback.

       flash key delay=0us jitter=0us duration=1ms recharge=30s
       spare key-2 for=key delay=0us jitter=0us duration=1.1ms recharge=30s
       camera front angle=0 flash=key delay=50ms jitter=0us readout=4ms exposure=8ms
       camera side angle=90 flash=key delay=50ms jitter=0us readout=4ms exposure=4.5ms
       jump a at=30s
       jump b at=32s

   Jump b is on time, and `side` is advised `exposure=5.000ms`. With that, `key-2` is left out, and
   jump b is caught at 60 s. With 5.1 ms, both are kept and it's on time. The second report does
   name the spare. The shortest exposure rules out every spare that needs longer than the flash that
   lights the camera.

## Since then
The owner has decided all seven points. The report now warns of 2, 3 and 7, a file like that of 4
is refused, and README.md warns of 6. Points 1 and 5 stay as they are.
