// Bridge 4, as the cases show it.

pub const heading = """
  Back for Pip
  Ada can lead only one child at a time, so she'll have to come back.
  """

pub const start = """
   west    a   b   c   d   e   east
     1 ##  2   2   ~   4   6  ##
     2 ##  5   8   5   6   3  ##
     3 ##  ~   2   7   2   ~  ##

                    weight  wear  stride
     Ada  waiting        2     1       1  guide
     Pip  waiting        1     1       1  child
          with Ada       3     1       1
     Kit  waiting        2     1       2  child
          with Ada       4     2       1
  """

pub const after_kit = """
   west    a   b   c   d   e   east
     1 ##  2   2   ~  (2) (4) ##
     2 ## (3) (6) (3) (4)  3  ##
     3 ##  ~   2   7   2   ~  ##
     (n) just stepped on

                    weight  wear  stride
     Ada  across         2     1       1  guide
     Pip  waiting        1     1       1  child
          with Ada       3     1       1
     Kit  across         2     1       2  child
          with Ada       4     2       1
  """

pub const after_return = """
   west    a   b   c   d   e   east
     1 ## (1) (1)  ~  (1) (3) ##
     2 ##  3  (5)  3  (3)  3  ##
     3 ##  ~  (1) (6) (1)  ~  ##
     (n) just stepped on

                    weight  wear  stride
     Ada  waiting        2     1       1  guide
     Pip  waiting        1     1       1  child
          with Ada       3     1       1
     Kit  across         2     1       2  child
          with Ada       4     2       1
  """

pub const won = """
   west    a   b   c   d   e   east
     1 ##  1   1   ~   1   3  ##
     2 ## (2) (4) (2) (2) (2) ##
     3 ##  ~   1   6   1   ~  ##
     (n) just stepped on

                    weight  wear  stride
     Ada  across         2     1       1  guide
     Pip  across         1     1       1  child
          with Ada       3     1       1
     Kit  across         2     1       2  child
          with Ada       4     2       1

  Everyone is across, in 3 crossings! Type next for another bridge.
  """
