# This stops only because its numbers are whole. It would run forever with y = 1/2.
variables x, y
when x > 0 and 2*y >= 1: x' = x - 2*y + 1
