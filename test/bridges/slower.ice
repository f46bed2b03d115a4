title Slower
guide Ada 1 1
walker Bo 3 3
walker Cy 2 1 stove
child Di 1 1
child Ed 2 1
child Flo 2 1
ice 6 5 4 6 ~ 8 6 6
ice 5 ~ 3 ~ 8 6 ~ 3
ice 6 ~ ~ 7 4 8 7 4
ice 3 9 7 4 4 7 9 3
ice 7 3 6 9 6 ~ 5 9
