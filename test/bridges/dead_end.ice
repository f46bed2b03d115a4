title Dead End
guide Ada 2 2
walker Bo 6 1 stove
walker Cy 6 2
walker Di 1 2
child Ed 1 2
walker Flo 5 1
walker Gus 5 1
ice 9 8 ~ 8 7 9 9
ice 8 5 5 9 6 7 6
ice 6 9 ~ ~ 6 7 8
ice 6 8 8 8 9 7 5
ice 6 9 5 9 8 6 7
cross di a5 c5 c5 d4 e4 g4
cross cy b5 d5 f5
cross gus a2 b2 c2 d2 e2 f2 g2
