title Long Way
guide Ada 2 1
walker Bo 4 1
walker Cy 3 1
walker Di 5 2
child Ed 1 1
child Flo 2 2 stove
child Gus 1 2
ice 4 4 6 6 7 9 8 4 4
ice 4 7 6 7 8 ~ ~ ~ 6
ice 8 4 7 7 4 6 5 8 ~
ice 5 8 5 9 4 7 9 5 5
ice 9 7 ~ 4 4 9 4 6 6
cross ada with gus a4 b4 c4 d4 d5 e5 f5 g5 h5 i5
cross di b2 c2 d3 f3 g4 i4
cross ada i4 h4 g4 f4 e4 d4 c4 b4 a4
