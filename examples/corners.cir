* This stage looks fine, but saturates with a high-gain transistor
VCC vcc 0 12
RB  vcc b 200k
RC  vcc c 510  tol=10% pmax=250m
Q1  c b 0 npn  bf=200 bfmin=110 bfmax=450
