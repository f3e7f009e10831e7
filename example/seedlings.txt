p1 AAHHHH-AAHAA
p2 AAAHHAAAAAHH
p3 AAAHAAAAAAAA
p4 AAAAAAAAHHHH
p5 HHHHHAAAAAAA
