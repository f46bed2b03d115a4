title Slow
guide Ada 3 2
walker Bo 4 2
walker Cy 4 1
walker Di 4 2
child Ed 1 2
child Flo 2 2 stove
ice 5 2 2 9 5 9 5 8
ice 6 8 6 9 8 8 ~ 5
ice 8 8 3 ~ 4 ~ ~ 9
ice 3 5 5 9 5 ~ 7 6
