# A thrown ball always lands, but no list of scores shows that. The verdict is unknown.
variables height, speed
when height > 0: height' = height + speed, speed' = speed - 1
