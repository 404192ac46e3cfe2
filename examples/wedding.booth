# Twenty borrowed cameras and four flashes. Two of the cameras can't fit.

flash north  delay=60us   jitter=10us  duration=800us   recharge=2.5s
flash east   delay=350us  jitter=40us  duration=1ms     recharge=4s
flash south  delay=1.2ms  jitter=90us  duration=600us   recharge=1.8s
flash west   delay=140us  jitter=20us  duration=1.25ms  recharge=3s

camera studio-1   angle=0    flash=north  delay=52ms     jitter=150us  readout=3.5ms   exposure=8ms
camera studio-2   angle=18   flash=north  delay=54.3ms   jitter=150us  readout=3.5ms   exposure=8ms
camera pocket-1   angle=36   flash=north  delay=141ms    jitter=2ms    readout=18ms    exposure=33ms
camera rental-1   angle=54   flash=east   delay=68.2ms   jitter=400us  readout=11ms    exposure=16.6ms
camera old-phone  angle=72   flash=east   delay=212ms    jitter=3ms    readout=31ms    exposure=16.6ms
camera rental-2   angle=90   flash=east   delay=71.9ms   jitter=400us  readout=11ms    exposure=16.6ms
camera action-1   angle=108  flash=east   delay=96ms     jitter=1ms    readout=8.3ms   exposure=12.5ms
camera action-2   angle=126  flash=east   delay=101.5ms  jitter=1ms    readout=8.3ms   exposure=12.5ms
camera board-1    angle=144  flash=south  delay=23ms     jitter=60us   readout=26ms    exposure=33ms
camera board-2    angle=162  flash=south  delay=23.4ms   jitter=60us   readout=26ms    exposure=33ms
camera studio-3   angle=180  flash=south  delay=49.8ms   jitter=150us  readout=3.5ms   exposure=5ms
camera pocket-2   angle=198  flash=south  delay=156ms    jitter=2ms    readout=18ms    exposure=33ms
camera rental-3   angle=216  flash=south  delay=66.1ms   jitter=400us  readout=11ms    exposure=16.6ms
camera webcam     angle=234  flash=west   delay=118ms    jitter=9ms    readout=24ms    exposure=33ms
camera board-3    angle=252  flash=west   delay=22.7ms   jitter=60us   readout=26ms    exposure=33ms
camera action-3   angle=270  flash=west   delay=93.2ms   jitter=1ms    readout=8.3ms   exposure=16.6ms
camera new-phone  angle=288  flash=west   delay=84ms     jitter=800us  readout=6ms     exposure=10ms
camera rental-4   angle=306  flash=west   delay=70.4ms   jitter=400us  readout=11ms    exposure=16.6ms
camera pocket-3   angle=324  flash=north  delay=133ms    jitter=2ms    readout=18ms    exposure=33ms
camera studio-4   angle=342  flash=north  delay=51.1ms   jitter=150us  readout=3.5ms   exposure=8ms

jump bride       at=5s
jump bridesmaid  at=7s
jump aunt-rosa   at=20s
