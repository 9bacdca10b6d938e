# A controller that steps toward 0, and can miss it forever.
variables x
when x > 0: x' = x - 3
when x < 0: x' = x + 3
