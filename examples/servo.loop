# A PID controller with a filtered derivative, around a plant with two slow poles.
# These are the coefficients of z, highest power first.
controller = [2.4106 -4.7433 2.3331] / [1 -1.8187 0.8187]
plant = [0.000198 0.000196] / [1 -1.9693 0.9695]
