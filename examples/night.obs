# Afternoon calibrations
binning 1x1
readout slow
bias 5
exptime 4
filter V
flat 3
filter R
flat 3

# A standard star at dusk
point SA 92-342 00:55:09.9 +00:43:13
exptime 10
standard
filter V
standard

# Dithered images of a galaxy
at 01:30:00
point NGC 253 00:47:33.1 -25:17:18
exptime 600
expose 3
offset 15 -10
expose 3
filter R
expose 2

# A supernova's color needs both filters within minutes
point SN in NGC 1365 03:33:36.4 -36:08:25
exptime 300
inseparable
  expose
  wait 20
  filter V
  expose
end

# A transit has to be followed without a break
point WASP-19 09:53:40.1 -45:39:33
filter R
exptime 60
inseparable
  expose 100
end
