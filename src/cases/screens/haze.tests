// Ada has wasted 40 trips, and most of the positions on the way are too hard to judge.

pub const file: Str = embed "../../../test/bridges/haze.ice"

pub const loaded = """
   west    a   b   c   d   e   f   g   h   i   east
     1 ##  4  (4)  6   8  (3)  8  (6)  7   8  ##
     2 ##  7   7   7  [7]  ~  [5] [5]  8   4  ##
     3 ##  ~   9   ~  [7]  9   9   7   ~   9  ##
     4 ##  5   ~   ~   4   ~   ~   ~   ~   ~  ##
     5 ##  7   ~   ~   9   ~   2   ~   ~   7  ##
     6 ##  9   ~   ~   ~   ~   6   ~   ~   5  ##
     (n) just stepped on   [n] bottleneck

                    weight  wear  stride
     Ada  waiting        1     1       3  guide
     Do   waiting        2     1       1
     Eo   waiting        5     2       1  has the stove
     Go   waiting        4     2       1
     Ho   waiting        3     1       1
     Bo   waiting        2     1       2  child
          with Ada       3     1       2
     Co   waiting        1     1       3  child
          with Ada       2     1       3
     Fo   waiting        3     1       1  child
          with Ada       4     2       1

  Bottleneck at d2! There's no way round it for Eo, Go and Ada with Fo. They
  would wear away 6, and it can spare only 4 before it's too thin for them. Also
  too weak: d3; f2 and g2.
  Type undo to take a crossing back.
  """
