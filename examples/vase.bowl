# A vase with a foot and a narrow neck. A corner is a sharp change of direction.
wall 5
margin 2.5
blocks 16
kerf 2.4

thickness 15
board 20 maple
board 28 cherry
board 36 padauk
board 55 walnut

point 30 0
corner 28 8
point 52 45
point 64 95
point 52 130
corner 24 148
point 23 160
point 32 175
