# A motion loop. It needs 16 bits as these three sections, and 29 as one ratio.
controller = [3.8713472 -7.7093353 3.8380452] / [1 -1.927341 0.927341]  # PID
  * [0.93048986 -1.8324401 0.92469735] / [1 -1.8324401 0.85518721]      # notch
  * [0.0132509 0.0265018 0.0132509] / [1 -1.651744 0.7047476]           # low-pass
plant = [8.8804e-5 1.77608e-4 8.8804e-5] / [1 -1.9995 0.9995]
  * [0.0061116 0.0122232 0.0061116] / [1 -1.9693284 0.9937748]
