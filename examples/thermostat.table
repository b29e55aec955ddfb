events cold warm timer fail reset
outputs heat fan alarm
startup idle

never heat without fan
never fault and heat
never heating and alarm

state idle
  cold: purge +fan
  warm: ignore
  timer: ignore
  fail: fault +alarm
  reset: ignore

state purge
  cold: ignore
  warm: cooldown
  timer: heating +heat
  fail: fault -fan +alarm
  reset: ignore

state heating
  cold: ignore
  warm: cooldown -heat
  timer: ignore
  fail: fault -fan +alarm
  reset: ignore

state cooldown
  cold: purge
  warm: ignore
  timer: idle -fan
  fail: ?
  reset: ignore

state fault
  cold: ignore
  warm: ignore
  timer: ignore
  fail: ignore
  reset: standby -heat -alarm

state standby
  cold: purge +fan
  warm: ignore
  timer: ignore
  fail: fault +alarm
  reset: ignore
