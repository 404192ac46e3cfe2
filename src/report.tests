// No two numbers here are the same, and no device is at the same position as its flash, so a cell
// that's taken from the wrong place shows.
import ./hardware { Camera, Flash, Span, Sweep }
import ./measure { CameraTiming, FlashTiming }
import ./plan { Cue }

fn rig() -> Rig {
  flashes = ["extra", "key", "fill", "shaky"].map(name => Flash(name, 0, 0, 1, 0))
  cameras = [
    ("a", 0, 2),
    ("b", 22_500, 3),
    ("c", 90_000, 1),
    ("d", 180_000, 2),
    ("e", 359_999, 1),
  ].map(((name, angle, flash)) => Camera(name, angle, flash, 0, 0, 0, 1))
  Rig(flashes, cameras, seed: 1)
}

fn span(start: Int, end: Int) -> Span { Span { start, end } }

fn survey() -> Survey {
  Survey {
    flashes: List.filled_by(4, i => FlashTiming {
      delay: Bounds { least: 100 + i, most: 200 + i },
      jitter: 0,
      duration: 1,
      recharge: 0,
      charged_at: 0,
    }),
    cameras: List.filled_by(5, i => CameraTiming {
      flash: rig().cameras[i].flash,
      top: Bounds { least: 3_000 + i, most: 4_000 + i },
      bottom: Bounds { least: 5_000 + i, most: 6_000 + i },
      jitter: 0,
      exposure: 1,
    }),
    ended: 7_000_008,
  }
}

test "each device has its own measurements" {
  expect measurements(rig(), survey(), tests: 1) == """
    Delays in ms, from 1 test of each flash in 7.000008 s

    flash    lights after
    extra  0.100 to 0.200
    key    0.101 to 0.201
    fill   0.102 to 0.202
    shaky  0.103 to 0.203

    camera    angle   top row opens  bottom row opens
    a             0  3.000 to 4.000    5.000 to 6.000
    b          22.5  3.001 to 4.001    5.001 to 6.001
    c            90  3.002 to 4.002    5.002 to 6.002
    d           180  3.003 to 4.003    5.003 to 6.003
    e       359.999  3.004 to 4.004    5.004 to 6.004

    """
}

test "each camera is listed with its own flash, whether it gives a frame or is left out" {
  duties: List<Duty> = [
    :unused,
    :used(Firing { trigger: -11, light: span(-12, 13), open: span(-14, 15) }),
    :used(Firing { trigger: -21, light: span(-22, 23), open: span(-24, 25) }),
    :unused,
  ]

  roles: List<Role> = [
    :kept(Cue { flash: 2, trigger: -31 }),
    :left_out(:unsteady_flash, Advice { may_more_tests_keep: true, exposure: none }),
    :kept(Cue { flash: 1, trigger: -32 }),
    :left_out(:short_window(44, 45), Advice { may_more_tests_keep: false, exposure: 46 }),
    :kept(Cue { flash: 1, trigger: -33 }),
  ]

  expect triggers(rig(), Plan { duties, roles }) == """
    Triggers in ms, counted from the instant

    flash  trigger   light falls in    all rows open
    extra   unused
    key     -0.011  -0.012 to 0.013  -0.014 to 0.015
    fill    -0.021  -0.022 to 0.023  -0.024 to 0.025
    shaky   unused

    frame  camera  flash  trigger
        1  a       fill    -0.031
        2  c       key     -0.032
        3  e       key     -0.033

    Left out b: flash shaky is too unsteady to be sure of the instant
      More tests may keep it.
    Left out d: its rows are surely all open for 0.044 ms, and flash fill needs 0.045 ms
      More tests can't keep it. It would fit with exposure=0.046ms

    """
}

fn rig_with_spares() -> Rig {
  flashes = rig().flashes
    + [Flash("fill-2", 0, 0, 1, 0, spare_for: 2), Flash("key-2", 0, 0, 1, 0, spare_for: 1)]

  Rig(flashes, rig().cameras, seed: 1)
}

test "spares that are left out follow the cameras, in the file's order" {
  var roles = List.filled(5, Role.kept(Cue { flash: 2, trigger: -31 }))
  roles[1] = :left_out(:unsteady_flash, Advice { may_more_tests_keep: true, exposure: none })
  var duties = List.filled(6, Duty.unused)
  duties[4] = :left_out(:short_window(3, 54, 55))
  duties[5] = :left_out(:unsteady_flash)
  text = triggers(rig_with_spares(), Plan { duties, roles })
  expect text.ends_with("""

    Left out b: flash shaky is too unsteady to be sure of the instant
      More tests may keep it.
    Left out spare fill-2: it needs 0.055 ms, and the rows of camera d are surely all open for 0.054 ms
    Left out spare key-2: it's too unsteady to be sure of the instant

    """)
}

test "a jump that waits names the very device that it waits for" {
  jumps = [("ann", 1), ("bo", 2), ("cy", 3), ("bo", 4)].map(((name, due)) => Jump { name, due })
  slots = [
    Slot { instant: 7_000_009 },
    Slot { instant: 8_000_008, held_by: :camera(2) },
    Slot { instant: 9_000_008, held_by: :flash(2) },
    Slot { instant: 9_500_008, held_by: :camera(4) },
  ]

  expect timetable(rig(), survey(), jumps, slots) == """
    Jumps in s, counted from the end of the tests

    jump  name       due    caught  waits for
       1  ann   0.000001  0.000001
       2  bo    0.000002  1.000000  camera c
       3  cy    0.000003  2.000000  flash fill
       4  bo    0.000004  2.500000  camera e

    """
}

test "a booth with spares lists those that fire, and a jump can wait for one" {
  jumps = [("ann", 1), ("bo", 2), ("cy", 3)].map(((name, due)) => Jump { name, due })
  slots = [
    Slot { instant: 7_000_009 },
    Slot { instant: 8_000_008, held_by: :flash(5), spares: [5, 4] },
    Slot { instant: 9_000_008, held_by: :flash(2), spares: [5] },
  ]

  expect timetable(rig_with_spares(), survey(), jumps, slots) == """
    Jumps in s, counted from the end of the tests

    jump  name       due    caught  spares        waits for
       1  ann   0.000001  0.000001  -
       2  bo    0.000002  1.000000  fill-2,key-2  spare key-2
       3  cy    0.000003  2.000000  key-2         flash fill

    """

  expect timetable(rig_with_spares(), survey(), jumps[..1], slots[..1]).contains("spares  waits")
}

expect timetable(rig(), survey(), [], []) == ""

test "a shot says how far apart its frames were" {
  sweep = Sweep { top_opens: 0, readout: 0, exposure: 1 }
  frames = [span(-400, 400), span(-20, 104)].map(light => Frame { camera: 0, sweep, light })
  jump = Jump { name: "ann", due: 0 }
  expect shot(jump, frames) == "Shot ann: 2 frames, 0.042 ms apart at most\n"
  expect shot(jump, frames[1..]) == "Shot ann: 1 frame, 0.000 ms apart at most\n"
}
