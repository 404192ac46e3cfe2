#!/bin/sh
# Runs the built program, $PROGRAM, on the sample booths and on very large ones.
set -eu

expect_line() {
  grep -q -- "$1" report || { echo "expected '$1' in the report"; exit 1; }
}

booth="$(dirname "$0")/../examples/wedding.booth"
"$PROGRAM" "$booth" --out first > report
test "$(grep '^Left out' report | cut -d: -f1 | tr '\n' ,)" = 'Left out old-phone,Left out webcam,'
expect_line 'bridesmaid .* 9.001390  flash east$'
expect_line '^Shot aunt-rosa: 18 frames'
test "$(ls first | wc -l)" -eq 6
test "$(head -c 6 first/1-bride-orbit.gif)" = GIF89a

# A second run gives the same bytes.
"$PROGRAM" "$booth" --out second | cmp - report
diff -r first second

# With an earlier jump, all of the first run's pictures are out of date. Other names don't matter.
{ cat "$booth"; echo 'jump early at=0s'; } > earlier.booth
touch second/1-Zoe-orbit.gif second/10-zoe-sheet.gif "second/$(printf '4-\377-orbit.gif')"
ln -s /nowhere second/link
"$PROGRAM" earlier.booth --out second > report
{ ls first; echo 1-Zoe-orbit.gif; echo 10-zoe-sheet.gif; } | LC_ALL=C sort > stale
sed -n 's/^Not from this run: //p' report | cmp - stale

# README.md's example of advice that has no margin.
sed '/^camera webcam/s/exposure=33ms/exposure=36.765ms/' "$booth" > pasted.booth
"$PROGRAM" pasted.booth > report
expect_line '^Shot bride: 19 frames'
echo 'flash fill delay=60us jitter=10us duration=600us recharge=3s' >> pasted.booth
"$PROGRAM" pasted.booth > report
expect_line '^Left out webcam:'

# README.md's example of spares.
"$PROGRAM" "$(dirname "$0")/../examples/spares.booth" --out spares > report
expect_line '^Left out spare west-3: it needs 6.010 ms, .* camera new-phone .* 2.915 ms$'
expect_line 'best-man .* 12.001230  east-2,west-2  spare west-2$'
test "$(ls spares | wc -l)" -eq 10

# README.md's example of fallbacks.
"$PROGRAM" "$(dirname "$0")/../examples/fallback.booth" --out fallback > report
expect_line '^ *2  side  *fill  *-54.551$'
expect_line '^Moved side to flash fill: .* 0.865 ms, and flash key needs 2.020 ms$'
expect_line "^  More tests can't keep it. It would fit with exposure=6.762ms$"
expect_line '^  That would move it to flash fill. It would stay with flash key at exposure=8.172ms$'
test "$(ls fallback | wc -l)" -eq 4

# A report that can't be written is an error, where there's a device to show it.
if [ -w /dev/full ]; then
  status=0
  "$PROGRAM" "$booth" > /dev/full 2> report || status=$?
  test "$status" -eq 3
  expect_line '^frozen-moment: output was lost'
fi

# The tallest and the widest pictures that there can be.
grep -e '^flash north' -e studio-1 -e 'jump bride ' "$booth" > single.booth
"$PROGRAM" single.booth --out tall --width 20 --height 65535 > report
"$PROGRAM" single.booth --out wide --width 65535 --height 20 > report

# The most tests, of the slowest devices.
cat > slow.booth <<END
flash f delay=3600s jitter=1800s duration=3600s recharge=3600s
flash g delay=3600s jitter=0s duration=1us recharge=3600s
spare h for=g delay=3600s jitter=3600s duration=3600s recharge=3600s
camera a angle=0 flash=f delay=3600s jitter=3600s readout=3600s exposure=3600s
camera b angle=0 flash=g delay=3600s jitter=0s readout=3599s exposure=3600s
jump last at=31536000s
END
"$PROGRAM" slow.booth --tests 1000000 > report
expect_line '^Shot last: 1 frame,'
expect_line "^  More tests can't keep it.$"
expect_line "^Left out spare h: it's too unsteady"

# 20,000 cameras on 500 flashes. Every tenth one reads out too slowly to fit.
awk 'BEGIN {
  for (i = 0; i < 500; i++) print "flash f" i, "delay=" i "us jitter=20us duration=1ms recharge=3s"
  for (i = 0; i < 20000; i++) {
    print "camera c" i, "angle=" (i * 7) % 360, "flash=f" i % 500, "delay=" 20000 + 9 * i "us",
      "jitter=200us readout=" (i % 10 ? 8 : 20) "ms exposure=16ms"
  }
  print "jump everyone at=0s"
}' > large.booth
"$PROGRAM" large.booth --out large --width 8 --height 10 > report
test "$(grep -c '^Left out c[0-9]*0:' report)" -eq 2000
test "$(grep -c "^  More tests can't keep it. It would fit with exposure=2[12]\.[0-9]*ms$" report)" -eq 2000
expect_line '^Shot everyone: 18,*000 frames'

# The same cameras, with a flash to fall back on. The slow ones now only just miss their own.
{
  echo "flash quick delay=60us jitter=5us duration=50us recharge=3s"
  sed 's/jitter=200us readout=20ms/jitter=0us readout=15.2ms/; /^camera/s/$/ fallback=quick/' large.booth
} > moved.booth
"$PROGRAM" moved.booth --out moved --width 8 --height 10 > report
test "$(grep -c '^Moved c[0-9]*0 to flash quick:' report)" -eq 2000
expect_line '^Shot everyone: 20,*000 frames'

# 50,000 spares for one flash with 20,000 cameras. Every other spare is too long to fit.
awk 'BEGIN {
  print "flash key delay=60us jitter=20us duration=1ms recharge=3600s"
  for (i = 0; i < 50000; i++) {
    print "spare s" i, "for=key delay=" i "us jitter=20us duration=" (i % 2 ? 9 : 1) "ms recharge=60s"
  }
  for (i = 0; i < 20000; i++) {
    print "camera c" i, "angle=0 flash=key delay=" 20000 + i "us jitter=0us readout=8ms exposure=16ms"
  }
  for (i = 0; i < 100; i++) print "jump j" i, "at=61s"
}' > spares.booth
"$PROGRAM" spares.booth > report
test "$(grep -c '^Left out spare s[0-9]*[13579]: it needs' report)" -eq 25000
expect_line '^ *100  j99 .* s198  *camera c19999$'

# That booth with shorter spares, and 20,000 left-out cameras whose advice only costs a last spare.
awk '{ print } END {
  print "spare last for=key delay=0us jitter=0us duration=2ms recharge=60s"
  for (i = 0; i < 20000; i++) {
    print "camera d" i, "angle=0 flash=key delay=20ms jitter=0us readout=8ms exposure=8ms"
  }
}' spares.booth | sed '/^spare/s/duration=1ms/duration=900us/' > advice.booth
"$PROGRAM" advice.booth > report
test "$(grep -c '^  That would leave out spare last$' report)" -eq 20000
