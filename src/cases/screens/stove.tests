// Bridge 3, as a file and as the cases show it.

pub const file = """
  title The Stove
  story Mo carries the stove, which melts the ice on either side of him.
  guide Ada 2 1
  walker Bruno 4 1
  walker Mo 3 1 stove
  ice 2 2 3 2 2
  ice 5 5 ~ ~ 1
  ice ~ 6 5 5 6

  """

pub const heading = """
  The Stove
  Mo carries the stove, which melts the ice on either side of him.
  """

pub const start = """
   west    a   b   c   d   e   east
     1 ##  2   2   3   2   2  ##
     2 ##  5   5   ~   ~   1  ##
     3 ##  ~   6   5   5   6  ##

                     weight  wear  stride
     Ada    waiting       2     1       1  guide
     Bruno  waiting       4     2       1
     Mo     waiting       3     1       1  has the stove
  """

pub const after_bruno = """
   west    a   b   c   d   e   east
     1 ##  2   2   3   2   2  ##
     2 ## (3) (3)  ~   ~   1  ##
     3 ##  ~  (4) (3) (3) (4) ##
     (n) just stepped on

                     weight  wear  stride
     Ada    waiting       2     1       1  guide
     Bruno  across        4     2       1
     Mo     waiting       3     1       1  has the stove
  """

pub const after_bruno_then_ada = """
   west    a   b   c   d   e   east
     1 ## (1) (1) (2) (1) (1) ##
     2 ##  3   3   ~   ~   1  ##
     3 ##  ~   4   3   3   4  ##
     (n) just stepped on

                     weight  wear  stride
     Ada    across        2     1       1  guide
     Bruno  across        4     2       1
     Mo     waiting       3     1       1  has the stove
  """

pub const after_ada_then_bruno = """
   west    a   b   c   d   e   east
     1 ##  1   1   2   1   1  ##
     2 ## (3) (3)  ~   ~   1  ##
     3 ##  ~  (4) (3) (3) (4) ##
     (n) just stepped on

                     weight  wear  stride
     Ada    across        2     1       1  guide
     Bruno  across        4     2       1
     Mo     waiting       3     1       1  has the stove
  """

pub const won = """
   west    a   b   c   d   e   east
     1 ##  ~'  ~'  2   1   1  ##
     2 ## (2) (1)  ~   ~   ~' ##
     3 ##  ~  (2) (2) (2) (3) ##
     (n) just stepped on   n' just melted

                    weight  wear  stride
     Ada    across       2     1       1  guide
     Bruno  across       4     2       1
     Mo     across       3     1       1  has the stove

  Everyone is across, in 3 crossings! Type next for another bridge.
  """

pub const start_with_thicker_e1 = """
   west    a   b   c   d   e   east
     1 ##  2   2   3   2   3  ##
     2 ##  5   5   ~   ~   1  ##
     3 ##  ~   6   5   5   6  ##

                     weight  wear  stride
     Ada    waiting       2     1       1  guide
     Bruno  waiting       4     2       1
     Mo     waiting       3     1       1  has the stove
  """

pub const start_with_mo_first = """
   west    a   b   c   d   e   east
     1 ##  2   2   3   2   2  ##
     2 ##  5   5   ~   ~   1  ##
     3 ##  ~   6   5   5   6  ##

                     weight  wear  stride
     Ada    waiting       2     1       1  guide
     Mo     waiting       3     1       1  has the stove
     Bruno  waiting       4     2       1
  """
