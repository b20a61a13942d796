# A salad bowl, 240 mm across and 100 mm high. Lengths are in millimeters.
wall 8
margin 3
blocks 12
kerf 3

thickness 19
board 30 cherry
board 40 maple
board 50 walnut
board 90 walnut

# The outside, from the edge of the foot to the rim: radius, then height.
point 45 0
point 80 20
point 107 56
point 120 100
