tip,km,minutes,fare
1,3.2,11,9.87
2.5,8.1,19,18.06
0,1.4,7,6.49
4,14.6,31,29.41
2,5.5,24,16.95
1.5,6.3,12,13.63
3,11,22,22.3
