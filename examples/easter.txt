# The same room and equipment as christmas.txt, with Easter's spots.
title: Easter morning, Grace Community Church
units: feet
stage: width 48, depth 26

bar House truss: from -27 -16, to 27 -16, height 24, positions 13
bar Apron pipe:  from -24 -4, to 24 -4, height 22, positions 13
bar Mid pipe:    from -21 7, to 21 7, height 21, positions 11
bar Left wall:   from -29 -10, to -29 5, height 17, positions 4
bar Right wall:  from 29 -10, to 29 5, height 17, positions 4

lamp Profile 19:  beam 19, watts 575, count 6
lamp Profile 26:  beam 26, watts 575, count 6
lamp LED spot:    beam 14, watts 150, count 4
lamp Fresnel:     beam 40, watts 1000, count 4

circuit A: watts 1800, bar House truss
circuit B: watts 1800, bar House truss, bar Apron pipe
circuit C: watts 2400, bar Apron pipe, bar Mid pipe
circuit D: watts 2400, bar Mid pipe
circuit E: watts 1200, bar Left wall, bar Right wall

screen Left screen:  from -23 19, to -14 23, bottom 7, top 13
screen Right screen: from 14 23, to 23 19, bottom 7, top 13
screen Lyrics:       from -6 25.5, to 6 25.5, bottom 11, top 18

spot Pulpit:       at -9 4, face 6
spot Song leader:  at 3 3
spot Font:         at -20 1
spot Piano:        at -18 10, face 4
spot Choir left:   at -5 17, face 7, width 8
spot Choir right:  at 5 17, face 7, width 8
spot Tomb:         at 12 9, face 4, width 6
