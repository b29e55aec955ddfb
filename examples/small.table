events cold warm
outputs heat fan
startup idle

never heat without fan

state idle
  cold: heating +heat +fan
  warm: ignore

state heating
  cold: ignore
  warm: idle -fan
