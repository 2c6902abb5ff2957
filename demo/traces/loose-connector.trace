# The brake's connector works loose, and every frame that it sends is damaged.
frame engine 0C0#1A2B
recessive 11
frame brake 120#00
recessive 11
frame brake 120#01 errors brake engine dash
frame brake 120#02 errors brake engine dash
frame brake 120#03 errors brake engine dash
frame brake 120#04 errors brake engine dash
frame brake 120#05 errors brake engine dash
frame brake 120#06 errors brake engine dash
frame brake 120#07 errors brake engine dash
frame brake 120#08 errors brake engine dash
frame brake 120#09 errors brake engine dash
frame brake 120#0A errors brake engine dash
frame brake 120#0B errors brake engine dash
frame brake 120#0C errors brake engine dash
frame brake 120#0D errors brake engine dash
frame brake 120#0E errors brake engine dash
frame brake 120#0F errors brake engine dash
frame brake 120#10 errors brake engine dash
frame brake 120#11 errors brake engine dash
frame brake 120#12 errors brake engine dash
frame brake 120#13 errors brake engine dash
frame brake 120#14 errors brake engine dash
frame brake 120#15 errors brake engine dash
frame brake 120#16 errors brake engine dash
frame brake 120#17 errors brake engine dash
frame brake 120#18 errors brake engine dash
frame brake 120#19 errors brake engine dash
frame brake 120#1A errors brake engine dash
frame brake 120#1B errors brake engine dash
frame brake 120#1C errors brake engine dash
frame brake 120#1D errors brake engine dash
frame brake 120#1E errors brake engine dash
frame brake 120#1F errors brake engine dash
frame brake 120#20 errors brake engine dash

# The brake has gone quiet. The others carry on, and the gaps between their frames add up.
recessive 700
frame engine 0C0#1A2C
recessive 700
frame dash 300#01
recessive 700
frame brake 120#21
