title Haze
guide Ada 1 3
child Bo 2 2
child Co 1 3
walker Do 2 1
walker Eo 5 1 stove
child Fo 3 1
walker Go 4 1
walker Ho 3 1
ice 4 6 6 9 4 8 8 7 8
ice 7 7 7 7 ~ 5 5 8 4
ice ~ 9 2 7 9 9 8 ~ 9
ice 6 6 8 9 9 5 9 5 4
ice 7 5 7 9 4 7 ~ 5 7
ice 9 4 5 4 6 6 5 9 5
cross ada c5 e4 g4
cross ada g4 d4 c6
cross ada c6 e6 h6
cross ada g6 d6 c6
cross ada c6 d6 g6
cross ada g6 d6 c6
cross ada b5 d6 g6
cross ada g6 e6 b6
cross ada b6 e6 h6
cross ada h6 e6 b6
cross ada b6 e6 h6
cross ada g4 d4 c3
cross ada c3 e4 g3
cross ada h6 e6 c5
cross ada c5 f5 h4
cross ada g1 d1 b1
cross ada c4 e5 h5
cross ada h5 e5 b5
cross ada b5 e5 h5
cross ada h5 e5 b5
cross ada c4 f4 h5
cross ada g4 d4 b5
cross ada a4 d4 g4
cross ada h6 f5 c5
cross ada c5 f5 h6
cross ada h6 f5 c5
cross ada c5 f5 h6
cross ada i4 f4 c4
cross ada c4 f4 i4
cross ada i4 f4 c4
cross ada c4 f4 i4
cross ada h4 e4 c4
cross ada c4 e4 h4
cross ada h4 e4 b4
cross ada b4 e4 h4
cross ada g4 e4 b4
cross ada b4 e4 g4
cross ada g4 e4 b4
cross ada b4 d4 g4
cross ada g1 e1 b1
