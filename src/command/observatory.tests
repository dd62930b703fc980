// The door of README.md, which many of the tests in this folder use.

pub const observatory = """
  dial sun size 4 start 0 goal 1
  dial moon size 6 start 0 goal 3
  button red sun+1 moon+1
  button blue moon+2
  """
