# The key flash is too long for two of its cameras. One of them fits the fill flash.

flash key   delay=100us  jitter=20us  duration=2ms    recharge=2s
flash fill  delay=60us   jitter=10us  duration=600us  recharge=3s

camera front  angle=0    flash=key  fallback=fill  delay=52ms  jitter=150us  readout=3.5ms  exposure=8ms
camera side   angle=90   flash=key  fallback=fill  delay=50ms  jitter=100us  readout=4ms    exposure=5ms
camera back   angle=180  flash=key                 delay=70ms  jitter=400us  readout=4ms    exposure=8ms
camera phone  angle=270  flash=key  fallback=fill  delay=84ms  jitter=100us  readout=6ms    exposure=6ms

jump bride  at=5s
jump groom  at=7.5s
