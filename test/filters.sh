#!/bin/sh
# Solves active filters with the built program, $PROGRAM. Each takes seconds, even when optimized.
set -eu
. "$(dirname "$0")/helpers.sh"

# Copies an op-amp's parts from standard input. Takes its number, and its +, - and output nodes.
op_amp() { sed "s/#/_$1/g; s/PLUS/$2/; s/MINUS/$3/; s/OUT/$4/g"; }

lm358() {
  op_amp "$@" <<END
IA# vcc t# 6u;Q1# vee MINUS a# pnp;Q2# c# a# t# pnp;Q3# d# b# t# pnp;Q4# vee PLUS b# pnp
Q8# c# c# vee npn;Q9# d# c# vee npn;IB# vcc e# 4u;Q10# vee d# e# pnp;Q11# vcc e# f# npn
R1# f# vee 40k;Q12# g# f# vee npn;IC# vcc g# 100u;Q5# vcc g# h# npn;Q6# vcc h# k# npn
Q7# g# k# OUT npn;RS# k# OUT 25;Q13# vee g# OUT pnp;ID# OUT vee 50u
END
}

ua741() {
  op_amp "$@" <<END
Q1# c1# PLUS e1# n;Q2# c1# MINUS e2# n;Q3# c3# b34# e1# p;Q4# c4# b34# e2# p
Q5# c3# b5# e5# n;Q6# c4# b5# e6# n;Q7# vcc c3# b5# n;R1# e5# vee 1k;R2# e6# vee 1k
R3# b5# vee 50k;Q8# c1# c1# vcc p;Q9# b34# c1# vcc p;Q10# b34# b10# e10# n;R4# e10# vee 5k
Q11# b10# b10# vee n;R5# b12# b10# 39k;Q12# b12# b12# vcc p;Q13# b14# b12# vcc p
Q14# vcc b14# e14# n;R6# e14# OUT 27;Q15# b14# e14# OUT n;Q18# b14# b18# b20# n
R7# b14# b18# 4.5k;R8# b18# b20# 7.5k;Q20# vee b20# e20# p;R10# e20# OUT 50
Q16# b20# c4# b17# n;Q17# b20# b17# e17# n;R9# b17# vee 50k;R11# e17# vee 50
Q22# c4# e17# vee n;C1# b14# c4# 30p
END
}

# Takes the kind of op-amp, and the resistance at each integrator's input.
state_variable_filter() {
  echo "R1 i a 10k;R2 lp a 10k;R3 hp a 10k;R4 bp q 15k;R5 q 0 10k"
  echo "R6 hp m1 $2;C6 m1 bp 10n;R7 bp m2 $2;C7 m2 lp 10n"
  "$1" 0 q a hp; "$1" 1 0 m1 bp; "$1" 2 0 m2 lp
}

# Adds supplies of this many volts to the parts on standard input, which semicolons separate.
solve() { { echo "VCC vcc 0 $1;VEE vee 0 -$1"; cat; } | tr ';' '\n' | "$PROGRAM" > out; }

{ echo "VI i 0 0"; state_variable_filter lm358 10k; } | solve 12
expect_line '^lp +-5\.41896 mV$'
expect_line '^bp +-1\.69678 mV$'
expect_line '^hp +-1\.69678 mV$'
expect_line '^Solved by shunting the junctions, and then easing the shunts away\.$'

# Here even the smallest shunts need Newton's method to creep.
{ echo ".temp -100;VI i 0 0"; state_variable_filter lm358 10k; } | solve 4
expect_line '^bp +-974\.007 uV$'

# A Tow-Thomas filter.
{
  echo "VI i 0 0;R1 i a 10k;RQ a bp 47k;C1 a bp 10n;R2 bp b 10k;C2 b lp 10n"
  echo "R3 lp c 10k;R4 c o 10k;R5 o a 10k"
  lm358 0 0 a bp; lm358 1 0 b lp; lm358 2 0 c o
} | solve 12
expect_line '^bp +-1\.69678 mV$'
expect_line '^o +-3\.39008 mV$'

unmatched_filter() {
  echo ".model n npn is=1e-13;.model p pnp is=1e-16;.temp $1;VI i 0 0.5"
  state_variable_filter ua741 4.7k
}

unmatched_filter 125 | solve 12
expect_line '^lp +-498\.482 mV$'
expect_line '^bp +1\.18317 mV$'
expect_line '^hp +1\.18271 mV$'

unmatched_filter "-40 27 125" | solve 12
expect_line '^Over the nominal circuit and 2 corners:$'
expect_line '^lp .* -498\.482 mV'
