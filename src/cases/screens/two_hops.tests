// A file whose lines are in an odd order and case, and how the cases show it.

pub const file = """
  cross ZED b1

  ice ~ 5 ~
  Walker Zed 4 2
  TITLE Two Hops
  ice 1 1 1
  walker Al 1 1
  cross mckay, B1
  guide McKay 2 2

  """

pub const after_zed = """
   west    a   b   c   east
     1 ##  ~  (3)  ~  ##
     2 ##  1   1   1  ##
     (n) just stepped on

                     weight  wear  stride
     McKay  waiting       2     1       2  guide
     Zed    across        4     2       2
     Al     waiting       1     1       1
  """

pub const after_zed_then_mckay = """
   west    a   b   c   east
     1 ##  ~  (2)  ~  ##
     2 ##  1   1   1  ##
     (n) just stepped on

                     weight  wear  stride
     McKay  across        2     1       2  guide
     Zed    across        4     2       2
     Al     waiting       1     1       1
  """
