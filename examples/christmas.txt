# Left and right are as the congregation sees them.
# A place is two numbers: how far right of the center line, and how far back from the stage's edge.
title: Christmas Eve, Grace Community Church
units: feet
stage: width 48, depth 26

bar House truss: from -27 -16, to 27 -16, height 24, positions 13
bar Apron pipe:  from -24 -4, to 24 -4, height 22, positions 13
bar Mid pipe:    from -21 7, to 21 7, height 21, positions 11
bar Left wall:   from -29 -10, to -29 5, height 17, positions 4
bar Right wall:  from 29 -10, to 29 5, height 17, positions 4

lamp Profile 19:  beam 19, watts 575, count 6
lamp Profile 26:  beam 26, watts 575, count 6
lamp LED spot:    beam 14, watts 150, count 4
lamp Fresnel:     beam 40, watts 1000, count 4

circuit A: watts 1800, bar House truss
circuit B: watts 1800, bar House truss, bar Apron pipe
circuit C: watts 2400, bar Apron pipe, bar Mid pipe
circuit D: watts 2400, bar Mid pipe
circuit E: watts 1200, bar Left wall, bar Right wall

screen Left screen:  from -23 19, to -14 23, bottom 7, top 13
screen Right screen: from 14 23, to 23 19, bottom 7, top 13
screen Lyrics:       from -6 25.5, to 6 25.5, bottom 11, top 18

spot Pulpit:       at -9 4, face 6
spot Song leader:  at 1 3
spot Manger:       at 11 10, face 3.5, width 6
spot Piano:        at -18 10, face 4
spot Choir left:   at -5 17, face 7, width 8
spot Choir right:  at 5 17, face 7, width 8
spot Advent wreath: at 19 2
spot Angel:        at 17 20, face 9
