# The door goes bus-off, and noise keeps cutting the recessive runs short.
frame door 410#01 errors door
frame door 410#01 errors door
frame door 410#01 errors door
frame door 410#01 errors door
frame door 410#01 errors door
frame door 410#01 errors door
frame door 410#01 errors door
frame door 410#01 errors door
frame door 410#01 errors door
frame door 410#01 errors door
frame door 410#01 errors door
frame door 410#01 errors door
frame door 410#01 errors door
frame door 410#01 errors door
frame door 410#01 errors door
frame door 410#01 errors door
frame door 410#01 errors door
frame door 410#01 errors door
frame door 410#01 errors door
frame door 410#01 errors door
frame door 410#01 errors door
frame door 410#01 errors door
frame door 410#01 errors door
frame door 410#01 errors door
frame door 410#01 errors door
frame door 410#01 errors door
frame door 410#01 errors door
frame door 410#01 errors door
frame door 410#01 errors door
frame door 410#01 errors door
frame door 410#01 errors door
frame door 410#01 errors door
recessive 10
dominant 1
recessive 10
dominant 1
recessive 25

# It tries again far too soon.
frame door 410#01
