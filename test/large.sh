#!/bin/sh
# Solves large circuits whose answers are known, with the built program, $PROGRAM.
set -eu
. "$(dirname "$0")/helpers.sh"

# A chain of 100,000 equal resistors.
awk 'BEGIN {
  print "V1 n100000 0 10\nR0 n1 0 1k"
  for (i = 1; i < 100000; i++) print "R" i, "n" i, "n" (i + 1), "1k"
}' | "$PROGRAM" > out
expect_line '^n25000 +2\.50000 V$'

# 100,000 resistors that each lead from the supply to a node of their own. All get a warning.
awk 'BEGIN {
  print "V1 top 0 10"
  for (i = 0; i < 100000; i++) print "R" i, "top n" i, "1k"
}' | "$PROGRAM" > out
[ "$(grep -c '^Warning' out)" = 100000 ]
expect_line '^Warning: only R99999 is connected to node n99999: '

# A 61 by 61 mesh, fed at opposite corners. Its middle is at half the supply.
awk 'BEGIN {
  print "V1 n0_0 0 10\nV2 n60_60 0 0"
  for (i = 0; i <= 60; i++) for (j = 0; j < 60; j++) {
    print "Ra" i "_" j, "n" i "_" j, "n" i "_" (j + 1), "1k"
    print "Rb" i "_" j, "n" j "_" i, "n" (j + 1) "_" i, "1k"
  }
}' | "$PROGRAM" > out
expect_line '^n30_30 +5\.00000 V$'

# 5,000 amplifier stages on one supply.
awk 'BEGIN {
  print "VCC vcc 0 12\n.model small npn bf=200 vaf=100"
  for (i = 0; i < 5000; i++) {
    print "Ra" i, "vcc b" i, "47k\nRb" i, "b" i, "0 10k\nRc" i, "vcc c" i, "4.7k\nRe" i, "e" i, "0 1k"
    print "Q" i, "c" i, "b" i, "e" i, "small"
  }
}' | "$PROGRAM" > out
[ "$(grep -cE '^c[0-9]+ +5\.50944 V$' out)" = 5000 ]
[ "$(grep -cE '^Q[0-9]+ +active ' out)" = 5000 ]

# A chain of 264 inverters, which have to switch one after another. Every other one ends up on.
awk 'BEGIN {
  print "VCC vcc 0 6.2\nVIN c0 0 5"
  for (i = 1; i <= 264; i++) {
    print "Rb" i, "c" (i - 1), "b" i, "1.1k\nRc" i, "vcc c" i, "530\nQ" i, "c" i, "b" i, "0 npn"
  }
}' | "$PROGRAM" > out
[ "$(grep -cE '^Q[0-9]*[13579] +saturation ' out)" = 132 ]
[ "$(grep -cE '^Q[0-9]*[02468] +cutoff ' out)" = 132 ]

# A loop of 100,000 voltage sources is refused, and all of them are named.
code=0
awk 'BEGIN { for (i = 0; i < 100000; i++) print "V" i, i, (i + 1) % 100000, 1 }' \
  | "$PROGRAM" 2> out || code=$?
[ "$code" = 1 ]
[ "$(tr ',' '\n' < out | wc -l)" -eq 100000 ]

# A filter of 33,000 sections, each with an inductor, a resistor and a capacitor.
awk 'BEGIN {
  print "V1 n33000 0 33\nVEND n0 0 0"
  for (i = 1; i <= 33000; i++) {
    print "L" i, "n" i, "m" i, "1mH\nR" i, "m" i, "n" (i - 1), "1\nC" i, "m" i, "0 10uF"
  }
}' | "$PROGRAM" > out
[ "$(grep -cE '^L[0-9]+ +0 V +1\.00000 mA +0 W$' out)" = 33000 ]
[ "$(grep -cE '^C[0-9]+ .* 0 A +0 W$' out)" = 33000 ]
expect_line '^C11000 +11\.0000 V '

# A chain of 100,000 inductors carries its load's current.
awk 'BEGIN {
  print "V1 n0 0 10\nR1 n100000 0 1k"
  for (i = 0; i < 100000; i++) print "L" i, "n" i, "n" (i + 1), "1u"
}' | "$PROGRAM" > out
[ "$(grep -cE '^L[0-9]+ +0 V +10\.0000 mA +0 W$' out)" = 100000 ]

# The most that may vary is 16 things. Here they're a supply and a chain of 15 resistors.
awk 'BEGIN {
  print "V1 n15 0 15 tol=10%\nR0 n1 0 1k tol=10% pmax=1.3m"
  for (i = 1; i < 15; i++) print "R" i, "n" i, "n" (i + 1), "1k tol=10%"
}' > chain.cir
code=0
"$PROGRAM" chain.cir > out || code=$?
[ "$code" = 4 ]
expect_line '^Over the nominal circuit and 65536 corners:$'

# These are 13.5 * 0.9 / (0.9 + 14 * 1.1) and 16.5 * 1.1 / (1.1 + 14 * 0.9).
expect_line '^n1 +745\.399 mV +1\.32482 V$'
expect_line '^At V1 high, R0 high(, R[0-9]+ low){14}: R0 dissipates 1\.59558 mW, '

# 1,000 of the amplifier stages, at the 128 corners of the supply, the temperature and the last stage.
awk 'BEGIN {
  print "VCC vcc 0 12 tol=5%\n.model small npn bf=200 vaf=100\n.temp -20 27 85"
  for (i = 1; i <= 1000; i++) {
    tol = i == 1000 ? "tol=5%" : ""
    print "Ra" i, "vcc b" i, "47k", tol, "\nRb" i, "b" i, "0 10k", tol
    print "Rc" i, "vcc c" i, "4.7k", tol, "\nRe" i, "e" i, "0 1k", tol
    print "Q" i, "c" i, "b" i, "e" i, "small", i == 1000 ? "bfmin=100 bfmax=400" : ""
  }
}' | "$PROGRAM" > out
expect_line '^c1000 +3\.26508 V +7\.50819 V$'

# 3,000 stages that peak at 36 mW between the corners of their bias, and 3,000 that are held off.
awk 'BEGIN {
  print "VCC vcc 0 12\nVB bias 0 10 tol=80%\nVEE vee 0 -5 tol=10%"
  for (i = 0; i < 3000; i++) {
    print "Rb" i, "bias b" i, "200k\nRc" i, "vcc c" i, "1k\nQ" i, "c" i, "b" i, "0 npn pmax=35m"
    print "Qoff" i, "vcc vee 0 npn"
  }
}' | "$PROGRAM" > out
[ "$(grep -cE '^Between corners: Q[0-9]+ may dissipate 36\.0000 mW, ' out)" = 3000 ]
[ "$(grep -cE '^At VB low, VEE high: the emitter junction of Qoff[0-9]+ ' out)" = 3000 ]
