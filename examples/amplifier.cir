* A common-emitter stage with divider bias
VCC vcc 0 12
R1  vcc b 47k
R2  b   0 10k
RC  vcc c 4.7k  pmax=250m
RE  e   0 1k
Q1  c b e small
.model small npn (bf=200 vaf=100 pmax=500m)
