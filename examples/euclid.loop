# Euclid's algorithm. One score shows that it stops.
variables x, y
while x > 0 and y > 0
when x > y: x' = x - y
when y > x: y' = y - x
