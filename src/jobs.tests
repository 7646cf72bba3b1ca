// The polynomials of two jobs for the number field sieve, of 6 digits and of 100.

// Its values are 2a − 81b and 6a³ − a²b + 7ab² − 5b³.
pub const small =
  "# a small job\nn: 397219\nskew: 1.0\nc0: -5\nc1: 7\nc2: -1\nc3: 6\nY0: -81\nY1: 2\n"

pub const large = """
  type: gnfs
  n: 5154656536353956403605818842479374934939144634995343799129213965246006774633077968153835788336516579
  c5: 720
  c4: 331
  c3: 7224624431952708774
  c2: -6269409195507021535
  c1: 1746308521814328106
  c0: 4225633084323875319
  Y1: 1
  Y0: -23494891688902159537
  """
