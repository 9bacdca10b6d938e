# Two nested loops, as one. The inner counter starts again, so this takes a list of two scores.
variables i, j, n
while i < n
when j < i:  j' = j + 1
when j >= i: i' = i + 1, j' = 0
