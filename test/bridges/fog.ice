title Fog
guide Ada 2 1
walker Bo 5 3
walker Cy 5 1 stove
walker Di 2 2
child Ed 2 2
child Flo 1 1
cross nobody
ice 7 5 9 ~ 8 7 7 7 5 8
ice 6 7 6 7 7 5 9 8 6 7
ice ~ 8 9 5 7 ~ ~ ~ 5 7
ice 9 7 5 6 ~ 5 ~ 5 7 9
ice 9 8 ~ 5 ~ ~ 7 7 6 6
ice 5 5 8 7 8 ~ 7 7 9 5
