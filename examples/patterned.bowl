# A maple bowl on a one-piece base, with a feature ring between two accents, and a walnut rim.
wall 8
blocks 12
thickness 19
wood maple

board 30 maple
board 50 maple
board 28x6 padauk
board 30x25 walnut
board 170 walnut

point 44 0
point 81 20
point 107 58
point 119 100

ring 1 disc wood walnut
ring 4 thickness 3 wood padauk
ring 5 thickness 25 blocks 24 wood walnut
ring 6 thickness 3 wood padauk
ring 7 thickness 10
ring 8 thickness 8 wood walnut
