# Guests jump every 2 s, and each flash needs longer than that. One of the spares can't be used.

flash east   delay=350us  jitter=40us  duration=1ms     recharge=4s
spare east-2 for=east  delay=300us  jitter=20us  duration=900us  recharge=3s
flash west   delay=140us  jitter=20us  duration=1.25ms  recharge=3s
spare west-2 for=west  delay=200us  jitter=30us  duration=1ms    recharge=5s
spare west-3 for=west  delay=90us   jitter=10us  duration=6ms    recharge=1s

camera rental-1  angle=0    flash=east  delay=68.2ms  jitter=400us  readout=11ms   exposure=16.6ms
camera action-1  angle=90   flash=east  delay=96ms    jitter=1ms    readout=8.3ms  exposure=12.5ms
camera board-1   angle=180  flash=west  delay=22.7ms  jitter=60us   readout=26ms   exposure=33ms
camera new-phone angle=270  flash=west  delay=84ms    jitter=800us  readout=6ms    exposure=10ms

jump bride       at=5s
jump groom       at=7s
jump bridesmaid  at=9s
jump best-man    at=11s
jump aunt-rosa   at=13s
