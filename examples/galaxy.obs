binning 1x1
readout slow
bias 3
point NGC 253 00:47:33.1 -25:17:18
filter V
exptime 600
expose 3
filter R
expose
