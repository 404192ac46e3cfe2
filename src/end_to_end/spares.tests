// Which spares can be used, when they fire, and that they cost nothing.
import server/scenarios { CommandResult, run_command }
import /src/units
import ./helpers { Few, wedding, with_booth }

test "a spare fires while its flash recharges, and a jump waits for whichever is ready first"
    with scenarios {
  text = """
    flash key delay=100us jitter=0us duration=1ms recharge=4s
    spare key-2 for=key delay=300us jitter=0us duration=600us recharge=3s
    camera front angle=0 flash=key delay=50ms jitter=0us readout=4ms exposure=8ms
    jump bride at=5s
    jump groom at=7s
    jump mum at=8s
    jump dad at=9s
    jump rosa at=20s
    """

  printed = """
    Delays in ms, from 64 tests of each flash in 252.133401 s

    flash    lights after
    key    0.100 to 0.100
    key-2  0.300 to 0.300

    camera  angle     top row opens  bottom row opens
    front       0  50.000 to 50.000  54.000 to 54.000

    Triggers in ms, counted from the instant

    flash  trigger   light falls in    all rows open
    key     -0.599  -0.499 to 0.501  -1.999 to 2.001
    key-2   -0.599  -0.299 to 0.301  -1.999 to 2.001

    frame  camera  flash  trigger
        1  front   key    -55.999

    Jumps in s, counted from the end of the tests

    jump  name         due     caught  spares  waits for
       1  bride   5.000000   5.000000  -
       2  groom   7.000000   7.000000  key-2
       3  mum     8.000000   9.001100  -       flash key
       4  dad     9.000000  10.000900  key-2   spare key-2
       5  rosa   20.000000  20.000000  -

    Shot bride: 1 frame, 0.000 ms apart at most
    Shot groom: 1 frame, 0.000 ms apart at most
    Shot mum: 1 frame, 0.000 ms apart at most
    Shot dad: 1 frame, 0.000 ms apart at most
    Shot rosa: 1 frame, 0.000 ms apart at most

    """

  with_booth(text, () => {
    expect run_command("booth") == CommandResult { stdout: printed }
  })
}

test "each flash takes turns with its own spares, which are tried in the file's order"
    with scenarios {
  text = """
    flash key delay=100us jitter=0us duration=1ms recharge=4s
    flash fill delay=60us jitter=0us duration=801us recharge=2.5s
    spare fill-2 for=fill delay=1ms jitter=0us duration=500us recharge=2s
    spare slow for=key delay=200us jitter=0us duration=2ms recharge=9s
    spare quick for=key delay=400us jitter=0us duration=700us recharge=1s
    camera front angle=0 flash=key delay=50ms jitter=0us readout=4ms exposure=8ms
    camera back angle=180 flash=fill delay=90ms jitter=0us readout=10ms exposure=16ms
    jump bride at=10s
    jump groom at=11s
    jump mum at=12s
    jump dad at=13s
    jump rosa at=14.001100s
    jump ben at=15s
    """

  printed = """
    Delays in ms, from 64 tests of each flash in 567.204000 s

    flash     lights after
    key     0.100 to 0.100
    fill    0.060 to 0.060
    fill-2  1.000 to 1.000
    slow    0.200 to 0.200
    quick   0.400 to 0.400

    camera  angle     top row opens    bottom row opens
    front       0  50.000 to 50.000    54.000 to 54.000
    back      180  90.000 to 90.000  100.000 to 100.000

    Triggers in ms, counted from the instant

    flash   trigger   light falls in    all rows open
    key      -0.599  -0.499 to 0.501  -1.999 to 2.001
    fill     -0.460  -0.400 to 0.401  -2.999 to 3.001
    fill-2   -1.249  -0.249 to 0.251  -2.999 to 3.001
    slow     -1.199  -0.999 to 1.001  -1.999 to 2.001
    quick    -0.749  -0.349 to 0.351  -1.999 to 2.001

    frame  camera  flash   trigger
        1  front   key     -55.999
        2  back    fill   -102.999

    Jumps in s, counted from the end of the tests

    jump  name         due     caught  spares        waits for
       1  bride  10.000000  10.000000  -
       2  groom  11.000000  11.000000  fill-2,slow
       3  mum    12.000000  12.500861  quick         flash fill
       4  dad    13.000000  13.501961  fill-2,quick  spare quick
       5  rosa   14.001100  15.001722  -             flash fill
       6  ben    15.000000  15.503461  fill-2,quick  spare fill-2

    Shot bride: 2 frames, 0.001 ms apart at most
    Shot groom: 2 frames, 0.000 ms apart at most
    Shot mum: 2 frames, 0.001 ms apart at most
    Shot dad: 2 frames, 0.000 ms apart at most
    Shot rosa: 2 frames, 0.001 ms apart at most
    Shot ben: 2 frames, 0.000 ms apart at most

    """

  with_booth(text, () => {
    expect run_command("booth") == CommandResult { stdout: printed }
  })
}

test "a spare that's a microsecond too long is left out, and an unused flash's spares are unused"
    with scenarios {
  text = """
    flash key delay=100us jitter=0us duration=1ms recharge=4s
    spare long for=key delay=100us jitter=0us duration=2.002ms recharge=1s
    spare snug for=key delay=100us jitter=0us duration=2.001ms recharge=4s
    flash idle delay=50us jitter=0us duration=1ms recharge=1s
    spare idle-2 for=idle delay=50us jitter=0us duration=1ms recharge=1s
    camera front angle=0 flash=key delay=50ms jitter=0us readout=4ms exposure=8ms
    camera twin angle=270 flash=key delay=40ms jitter=0us readout=3ms exposure=5.001ms
    camera side angle=90 flash=key delay=30ms jitter=0us readout=4ms exposure=6.001ms
    camera phone angle=180 flash=key delay=50ms jitter=0us readout=20ms exposure=16ms
    jump bride at=5s
    jump groom at=6s
    jump mum at=7s
    """

  printed = """
    Delays in ms, from 64 tests of each flash in 252.197466 s

    flash     lights after
    key     0.100 to 0.100
    long    0.100 to 0.100
    snug    0.100 to 0.100
    idle    0.050 to 0.050
    idle-2  0.050 to 0.050

    camera  angle     top row opens  bottom row opens
    front       0  50.000 to 50.000  54.000 to 54.000
    side       90  30.000 to 30.000  34.000 to 34.000
    phone     180  50.000 to 50.000  70.000 to 70.000
    twin      270  40.000 to 40.000  43.000 to 43.000

    Triggers in ms, counted from the instant

    flash   trigger   light falls in    all rows open
    key      -0.599  -0.499 to 0.501  -0.999 to 1.002
    long     unused
    snug     -1.099  -0.999 to 1.002  -0.999 to 1.002
    idle     unused
    idle-2   unused

    frame  camera  flash  trigger
        1  front   key    -55.999
        2  side    key    -34.999
        3  twin    key    -43.999

    Left out phone: its rows are surely all open for 0.000 ms, and flash key needs 1.000 ms
      More tests can't keep it. It would fit with exposure=21.000ms
      That would leave out spare snug
    Left out spare long: it needs 2.002 ms, and the rows of camera side are surely all open for 2.001 ms

    Jumps in s, counted from the end of the tests

    jump  name        due    caught  spares  waits for
       1  bride  5.000000  5.000000  -
       2  groom  6.000000  6.000000  snug
       3  mum    7.000000  9.001100  -       flash key

    Shot bride: 3 frames, 0.000 ms apart at most
    Shot groom: 3 frames, 0.000 ms apart at most
    Shot mum: 3 frames, 0.000 ms apart at most

    """

  with_booth(text, () => {
    expect run_command("booth") == CommandResult { stdout: printed }
  })
}

test "an unsteady spare is left out, and so is one that fills the rows but misses the instant"
    with scenarios {
  text = """
    flash key delay=100us jitter=0us duration=2us recharge=1s
    spare shaky for=key delay=100us jitter=2us duration=2us recharge=1s
    spare edge for=key delay=100us jitter=3us duration=4us recharge=1s
    spare snug for=key delay=100us jitter=0us duration=7us recharge=1s
    camera front angle=0 flash=key delay=50ms jitter=0us readout=4ms exposure=4.007ms
    jump bride at=5s
    jump groom at=5.5s
    """

  printed = """
    Delays in ms, from 64 tests of each flash in 63.070847 s

    flash    lights after
    key    0.100 to 0.100
    shaky  0.100 to 0.102
    edge   0.100 to 0.103
    snug   0.100 to 0.100

    camera  angle     top row opens  bottom row opens
    front       0  50.000 to 50.000  54.000 to 54.000

    Triggers in ms, counted from the instant

    flash  trigger   light falls in    all rows open
    key     -0.100   0.000 to 0.002  -0.002 to 0.005
    shaky   unused
    edge    unused
    snug    -0.102  -0.002 to 0.005  -0.002 to 0.005

    frame  camera  flash  trigger
        1  front   key    -54.002

    Left out spare shaky: it's too unsteady to be sure of the instant
    Left out spare edge: it needs 0.007 ms, and the rows of camera front are surely all open for 0.007 ms

    Jumps in s, counted from the end of the tests

    jump  name        due    caught  spares  waits for
       1  bride  5.000000  5.000000  -
       2  groom  5.500000  5.500000  snug

    Shot bride: 1 frame, 0.000 ms apart at most
    Shot groom: 1 frame, 0.000 ms apart at most

    """

  with_booth(text, () => {
    expect run_command("booth") == CommandResult { stdout: printed }
  })
}

test "a spare fires until the very microsecond that its flash is ready" with scenarios {
  text = """
    flash key delay=100us jitter=0us duration=1ms recharge=4s
    spare instant for=key delay=200us jitter=0us duration=400us recharge=10ms
    camera front angle=0 flash=key delay=50ms jitter=0us readout=4ms exposure=8ms
    jump bride at=0s
    jump groom at=0s
    jump mum at=4.000598s
    jump dad at=4.5s
    """

  printed = """
    Delays in ms, from 64 tests of each flash in 252.133401 s

    flash      lights after
    key      0.100 to 0.100
    instant  0.200 to 0.200

    camera  angle     top row opens  bottom row opens
    front       0  50.000 to 50.000  54.000 to 54.000

    Triggers in ms, counted from the instant

    flash    trigger   light falls in    all rows open
    key       -0.599  -0.499 to 0.501  -1.999 to 2.001
    instant   -0.399  -0.199 to 0.201  -1.999 to 2.001

    frame  camera  flash  trigger
        1  front   key    -55.999

    Jumps in s, counted from the end of the tests

    jump  name        due    caught  spares   waits for
       1  bride  0.000000  0.055999  instant  camera front
       2  groom  0.000000  0.117999  instant  camera front
       3  mum    4.000598  4.000598  instant
       4  dad    4.500000  4.500000  -

    Shot bride: 1 frame, 0.000 ms apart at most
    Shot groom: 1 frame, 0.000 ms apart at most
    Shot mum: 1 frame, 0.000 ms apart at most
    Shot dad: 1 frame, 0.000 ms apart at most

    """

  with_booth(text, () => {
    expect run_command("booth") == CommandResult { stdout: printed }
  })
}

test "a spare doesn't change the jitter that a camera was measured with" with scenarios {
  text = """
    flash key delay=60us jitter=10us duration=800us recharge=2.5s
    spare two for=key delay=40us jitter=0us duration=500us recharge=2s
    camera webcam angle=0 flash=key delay=118ms jitter=9ms readout=22ms exposure=35.875ms
    jump bride at=5s
    jump groom at=6s
    jump mum at=7s
    """

  printed = """
    Delays in ms, from 64 tests of each flash in 157.627554 s

    flash    lights after
    key    0.060 to 0.070
    two    0.040 to 0.040

    camera  angle       top row opens    bottom row opens
    webcam      0  117.498 to 128.265  138.501 to 152.563

    Triggers in ms, counted from the instant

    flash  trigger   light falls in    all rows open
    key     -0.464  -0.404 to 0.406  -0.404 to 0.406
    two     -0.289  -0.249 to 0.251  -0.404 to 0.406

    frame  camera  flash   trigger
        1  webcam  key    -152.967

    Jumps in s, counted from the end of the tests

    jump  name        due    caught  spares  waits for
       1  bride  5.000000  5.000000  -
       2  groom  6.000000  6.000000  two
       3  mum    7.000000  7.500870  -       flash key

    Shot bride: 1 frame, 0.000 ms apart at most
    Shot groom: 1 frame, 0.000 ms apart at most
    Shot mum: 1 frame, 0.000 ms apart at most

    """

  with_booth(text, () => {
    expect run_command("booth") == CommandResult { stdout: printed }
  })
}

data ExtraSpare { flash: Few, delay: Few, jitter: Few, duration: Few, recharge: Few }

// The sample, with these spares after its flashes and with jumps at these tenths of a second.
fn wedding_with(spares: [ExtraSpare], tenths: [u8]) -> Text {
  var text = ""
  for line in wedding().lines() {
    if line.starts_with("jump") { continue }
    text.add("{line}\n")
    if not line.starts_with("flash") { continue }
    flash = line.words().list()[1]
    for i, spare in spares {
      if ["north", "east", "south", "west"][spare.flash % 4] != flash { continue }
      text.add("spare extra-{i} for={flash} delay={spare.delay * spare.delay * 5}ms ")
      text.add("jitter={spare.jitter * 40}us duration={100 + spare.duration * 300}us ")
      text.add("recharge={spare.recharge}s\n")
    }
  }

  for tenth in tenths { text.add("jump guest at={100 * Int(tenth)}ms\n") }
  text
}

// The words of each line about the devices, apart from the spares and the time that the tests took.
fn device_rows(printed: Str) -> List<Text> {
  lines = printed.cut_text("\nJumps in s").0.lines()
  lines[1..]
    .filter(line => not line.contains("extra-"))
    .map(line => line.words().list().join(" "))
    .filter(row => not row.is_empty())
}

fn caught_times(printed: Str) -> List<Int> {
  printed.lines().filter(line => line.contains("  guest ")).map(line => {
    units.parse_time("{line.words().list()[3]}s") else panic("a jump's row has its time")
  })
}

test "spares change no camera's or flash's lines, and make no jump later" (
  spares: List<ExtraSpare>,
  tenths: List<u8>,
  more_tests: u8,
  seed: Int,
) with scenarios {
  options = "--tests {20 + Int(more_tests)} --seed {seed}"
  with_booth(wedding_with(spares, tenths), () => {
    scenarios.write_file("plain", wedding_with([], tenths))
    found = run_command("booth {options}")
    plain = run_command("plain {options}")
    expect found.exit_code == 0 and plain.exit_code == 0
    expect device_rows(found.stdout) == device_rows(plain.stdout)

    (caught, without) = (caught_times(found.stdout), caught_times(plain.stdout))
    expect caught.size == tenths.size and without.size == tenths.size
    for i, time in caught { expect time <= without[i] }
  })
}
