// The loops and certificates that the tests of the commands have in common.

pub const countdown = "variables x\nwhen x > 0: x' = x - 1\n"
pub const flip = "variables x\nwhen x > 0: x' = 3 - x\n"
pub const inward = "variables x\nwhen x > 0: x' = x - 1\nwhen x < 0: x' = x + 1\n"
pub const overshoot = "variables x\nwhen x > 0: x' = x - 3\nwhen x < 0: x' = x + 3\n"

pub const steps = """
  variables p, i, n
  when p = 0 and i < n: p' = 1
  when p = 1: p' = 2
  when p = 2: p' = 0, i' = i + 1
  """

pub const countdown_certificate = """
  stops

  score1 = x

  branch 1 lowers score1
    # c1 = x - 1 >= 0
    drop1 = 1
    score1 = c1 + 1

  """

pub const flip_certificate = """
  endless

  start x = 1
  branch 1 gives x = 2
  branch 1 gives x = 1

  """

pub const overshoot_certificate = """
  endless

  start x = 1
  branch 1 gives x = -2
  branch 2 gives x = 1

  """

pub const inward_certificate = """
  stops

  branch 1 has score1 = x
  branch 2 has score1 = -x

  branch 1 then 1 lowers score1
    # c1 = x - 1 >= 0
    # c2 = x - 2 >= 0
    drop1 = 1
    score1 = c1 + 1

  branch 1 then 2 never runs
    # c1 = x - 1 >= 0
    # c2 = -x >= 0
    0 = c1 + c2 + 1

  branch 2 then 1 never runs
    0 = c1 + c2 + 1

  branch 2 then 2 lowers score1
    drop1 = 1
    score1 = c1 + 1
  """
