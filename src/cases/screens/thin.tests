// Thin Channel, whose file is in helpers.tests, as the cases show it.

pub const heading = """
  Thin Channel
  Who goes first?
  """

pub const start = """
   west    a   b   c   d   east
     1 ##  4   5   3   ~  ##
     2 ##  5   6   6   5  ##

                    weight  wear  stride
     Ada  waiting        2     1       1  guide
     Mo   waiting        3     1       1  has the stove
     Pip  waiting        1     1       1  child
          with Ada       3     1       1
  """

pub const after_mo = """
   west    a   b   c   d   east
     1 ##  3'  4'  2'  ~  ##
     2 ## (4) (5) (5) (4) ##
     (n) just stepped on   n' just melted

                    weight  wear  stride
     Ada  waiting        2     1       1  guide
     Mo   across         3     1       1  has the stove
     Pip  waiting        1     1       1  child
          with Ada       3     1       1
  """

pub const won = """
   west    a   b   c   d   east
     1 ##  3   4   2   ~  ##
     2 ## (3) (4) (4) (3) ##
     (n) just stepped on

                    weight  wear  stride
     Ada  across         2     1       1  guide
     Mo   across         3     1       1  has the stove
     Pip  across         1     1       1  child
          with Ada       3     1       1

  Everyone is across, in 2 crossings! Type next for another bridge.
  """
