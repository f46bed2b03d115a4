// Bridge 1, as a file and as the cases show it.

pub const file = """
  title First Ice
  guide Ada 2 1
  walker Bruno 4 1
  ice 4 5 3 ~
  ice 2 4 4 5

  """

pub const heading = """
  First Ice
  Every crosser thins the way for the next. Who should go first?
  """

pub const start = """
   west    a   b   c   d   east
     1 ##  4   5   3   ~  ##
     2 ##  2   4   4   5  ##

                     weight  wear  stride
     Ada    waiting       2     1       1  guide
     Bruno  waiting       4     2       1
  """

pub const after_bruno = """
   west    a   b   c   d   east
     1 ## (2) (3)  3   ~  ##
     2 ##  2  (2) (2) (3) ##
     (n) just stepped on

                     weight  wear  stride
     Ada    waiting       2     1       1  guide
     Bruno  across        4     2       1
  """

pub const bruno_stranded = """
   west    a   b   c   d   east
     1 ## [3] (4) [3]  ~  ##
     2 ## [2] [3] [3] (4) ##
     (n) just stepped on   [n] bottleneck

                     weight  wear  stride
     Ada    across        2     1       1  guide
     Bruno  waiting       4     2       1

  Bottleneck at a1 and a2! It won't bear Bruno, and there's no way round. Also
  too weak: b2 and c1; c2.
  Type undo to take a crossing back.
  """
