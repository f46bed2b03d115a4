title Mist
guide Ada 1 1
walker Bo 1 2
walker Cy 5 3 stove
walker Di 1 2
child Ed 2 1
child Flo 1 1
ice ~ ~ 5 7 6 6 7 ~ ~ 5
ice 9 5 5 7 5 5 8 7 9 5
ice 5 7 5 ~ 9 ~ 9 7 6 7
ice 6 8 7 6 ~ ~ 8 9 7 9
ice 9 6 ~ ~ 8 9 ~ 9 8 6
ice 8 7 8 ~ 8 5 5 9 5 9
cross cy a2 b2 c2 d2 e2 f2 g2 h2 i2 j2
