# Steps toward 0 from either side. The branches share no score, but neither can follow the other.
variables x
when x > 0: x' = x - 1
when x < 0: x' = x + 1
