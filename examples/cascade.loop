# A PI section in 24-bit words, and then a low-pass section whose width is to be found.
controller = [2.5 -2.4] / [1 -1] @ 24
  * [0.3 0.3] / [1 -0.4]
plant = [1 -0.5] / [1] * [0.1] / [1 -1.8 0.81]
