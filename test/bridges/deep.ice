title Deep
guide Ada 1 3
child Bo 3 3
walker Co 4 3
walker Do 2 3
child Eo 1 1
walker Fo 4 1 stove
ice 4 9 4 6 7 4 4 5
ice 4 5 9 5 9 7 ~ ~
ice 9 5 9 4 7 ~ 8 9
ice 8 8 5 4 4 6 7 7
ice 4 5 ~ 4 9 9 7 6
ice 5 8 7 ~ 9 6 ~ 8
cross ada c2 f2
cross ada f4 c4
cross ada c2 f2
cross ada f4 c4
cross ada c4 f4
cross ada f4 c4
cross ada c4 f4
cross ada f6 c6
cross ada c2 f2
cross ada f1 c1
cross ada c1 f1
cross ada f1 c1
cross ada c1 f1
cross ada f4 e3 b3
cross ada c6 f6
cross ada f2 c2
cross ada c2 f2
cross ada f2 c2
cross ada c2 f2
cross ada f6 c6
cross ada c6 f6
cross ada f6 c6
cross ada c6 f6
cross ada h3 e3 c2
cross ada c6 d5 f5
cross ada g1 e1 c2
cross ada b1 d1 g1
cross ada g1 e2 c3
cross ada c3 e2 g1
cross ada f5 d5 b5
cross ada a5 d5 f5
cross ada f5 d5 a5
cross ada c3 e3 g4
cross ada h6 e6 b6
cross ada c3 e4 f5
cross ada g5 e4 c3
