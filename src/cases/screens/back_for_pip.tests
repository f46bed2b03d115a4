// Bridge 4, as the cases show it.

pub const heading = """
  Back for Pip
  Ada can lead only one child at a time, so she'll have to come back.
  """

pub const start = """
   west    a   b   c   d   e   east
     1 ##  2   2   ~   4   6  ##
     2 ##  5   8   5   6   3  ##
     3 ##  ~   2   7   2   ~  ##

                    weight  wear  stride
     Ada  waiting        2     1       1  guide
     Pip  waiting        1     1       1  child
          with Ada       3     1       1
     Kit  waiting        2     1       2  child
          with Ada       4     2       1
  """
