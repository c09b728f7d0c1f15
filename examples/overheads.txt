# Seconds to change each setting
point 45
offset 4
filter 12

# Seconds to read out a frame
frame slow 28
frame fast 9
frame fast 2x2 3.5
