wall 8
blocks 12
thickness 19
board 30 maple
board 60 walnut
point 40 0
point 55 20
point 60 50
