# Reviews

## 2027-01-07, after capacitors and inductors

### What I tried
- 20,000 random netlists with every kind of part, from -100 to 200 °C. About 9,900 of them solved
  with no junction warning, and I compared each printed number with a separate 70-digit solver. Some
  4,300 got no answer. All but five of those named an overdriven junction, and I didn't follow them up.
- 9,000 working circuits: band-gap references, and amplifiers, rectifiers, regulators, triggers and
  filters made of 741-style op-amps.
- Odd spellings of sizes and names, a byte-order mark, title lines, loops of inductors, and nodes that
  only capacitors reach.
- Large netlists: 4,000 stages with chokes (0.4 s), a 200 by 200 mesh (11 s), and one overdriven
  junction among 300 good stages (2 s).

I found nothing wrong with capacitors or inductors, no panic, and no printed answer that's wrong by
enough to matter.

### Bug: a working active filter gets no answer at some temperatures
The input is a state-variable filter of three 741-style op-amps, with 0.5 V in, at 125 °C:

    op() { sed "s/#/_$1/g; s/PLUS/$2/; s/MINUS/$3/; s/OUT/$4/g" <<END | tr ';' '\n'
    Q1# c1# PLUS e1# n;Q2# c1# MINUS e2# n;Q3# c3# b34# e1# p;Q4# c4# b34# e2# p
    Q5# c3# b5# e5# n;Q6# c4# b5# e6# n;Q7# vcc c3# b5# n;R1# e5# vee 1k;R2# e6# vee 1k
    R3# b5# vee 50k;Q8# c1# c1# vcc p;Q9# b34# c1# vcc p;Q10# b34# b10# e10# n;R4# e10# vee 5k
    Q11# b10# b10# vee n;R5# b12# b10# 39k;Q12# b12# b12# vcc p;Q13# b14# b12# vcc p
    Q14# vcc b14# e14# n;R6# e14# OUT 27;Q15# b14# e14# OUT n;Q18# b14# b18# b20# n
    R7# b14# b18# 4.5k;R8# b18# b20# 7.5k;Q20# vee b20# e20# p;R10# e20# OUT 50
    Q16# b20# c4# b17# n;Q17# b20# b17# e17# n;R9# b17# vee 50k;R11# e17# vee 50
    Q22# c4# e17# vee n;C1# b14# c4# 30p
    END
    }
    { tr ';' '\n' <<END
    VCC vcc 0 12;VEE vee 0 -12;.model n npn is=1e-13;.model p pnp is=1e-16;.temp 125;VI i 0 0.5
    R1 i a 10k;R2 lp a 10k;R3 hp a 10k;R4 bp q 15k;R5 q 0 10k
    R6 hp m1 4.7k;C6 m1 bp 10n;R7 bp m2 4.7k;C7 m2 lp 10n
    END
    op 0 q a hp; op 1 0 m1 bp; op 2 0 m2 lp; } | tmp/main

**The right answer** is a report with `lp` at -498.482 mV, `bp` at 1.18317 mV and `hp` at 1.18271 mV.
The filter has a gain of -1 at DC, and no op-amp is near a rail. The separate solver balances this
point to 1e-47 A, by README.md's equations. The program itself gives `lp` as -498.538 mV at 124 °C
and -498.421 mV at 126 °C, with no warning. Finding such a point is the job that SPEC.md gives it.

**The program** works for about 9 s, prints no voltages, and exits with 3:

    bias: no steady state was found: ramping the supplies stopped at 6.4%

With `.temp -40 27 125`, that one corner loses the whole report, the nominal one too.

It's rare, but not a single point. Of 500 such filters with random constants, 7 got no answer, and so
did 17 of a grid of 288 with round ones. Each failure that I looked at was at 85 °C or more, with the
NPN's `is` some 100 times the PNP's or more. None of the other working circuits failed.

### Known gaps that could hurt a user, for the owner to decide
1. **An overload between corners is missed, and the exit code is 0.** The stage below shows a "Highest
   power" of 26.3416 mW for Q1. With `bf=250`, which is within its limits, Q1 takes 36.0168 mW.
   README.md says that this can happen, but the report doesn't.

       VCC vcc 0 12
       RB vcc b 470k
       RC vcc c 1k
       Q1 c b 0 npn bf=120 bfmin=100 bfmax=450 pmax=30m

2. **Two unstable stages hide each other.** Two symmetric flip-flops on 5 V (1k loads, 10k to each
   base) are printed at their midpoints, with all four transistors active. That has its warning on an
   ideal supply, or behind a choke. It has none once the choke has 0.1 ohm of winding in series, or
   a 1meg resistor joins the two stages. README.md names only the supply resistor.
3. **A junction that would break down gets no warning below 1 kV.** A transistor with Vbe at -12 V is
   just in `cutoff`, though a real one breaks down near -6 V. A Zener listed as a plain diode blocks.
4. **Chokes in parallel are refused,** as NOTES.md's open question says, though every voltage has one
   answer and only their shares of the current don't. The refusal names them.

### Harmless
In 53 of the random netlists, a tiny value's last digits were off, as in -13.1147 fA for -13.0737 fA,
or a Vce of -47.6628 uV for -47.6581 uV at an open emitter.

## 2027-01-07, a second look

The code is as it was for the review above, whose bug and gaps are still open.

### What I tried
- 13,800 working circuits of 23 kinds, such as mirrors without `vaf`, thyristors, bridges and logic. All
  solved. I put 2,520 through a separate 60-digit solver, and the node voltages of 2,513 matched. That
  solver failed on the other seven, all log amplifiers. The two that I read were overdriven, with warnings.
- 2,250 more, with LM358-style and discrete op-amps, 555 timers, crowbars, triggers and band-gaps.
  Adders of up to 720 transistors, and a chain of 2,000 inverters (1 s).
- Netlists with no answer, which the last review left. Of 30,000 random ones, 7,578 got none, and a
  separate search from 20 starts found no believable state in any. Of 100,000 with a resistor in each
  supply and no current source, every one that wasn't refused was solved.
- Corners: each node's lowest and highest in 300 circuits, against the separate solver. All matched.
- Control codes and look-alike letters in names, numbers and tolerances at the ends of their range, a
  folder for a file, closed input and output, a full disk, and the report piped back in.

I found no panic, and no printed voltage that's wrong.

### Bug: ordinary active filters get no answer at 27 °C, with the default constants
It shows just as the bug above does, but it isn't rare, and needs neither heat nor an odd `is`. The
input is a state-variable filter of three LM358-style op-amps, with no signal applied:

    op() { sed "s/#/_$1/g; s/PLUS/$2/; s/MINUS/$3/; s/OUT/$4/g" <<END | tr ';' '\n'
    IA# vcc t# 6u;Q1# vee MINUS a# pnp;Q2# c# a# t# pnp;Q3# d# b# t# pnp;Q4# vee PLUS b# pnp
    Q8# c# c# vee npn;Q9# d# c# vee npn;IB# vcc e# 4u;Q10# vee d# e# pnp;Q11# vcc e# f# npn
    R1# f# vee 40k;Q12# g# f# vee npn;IC# vcc g# 100u;Q5# vcc g# h# npn;Q6# vcc h# k# npn
    Q7# g# k# OUT npn;RS# k# OUT 25;Q13# vee g# OUT pnp;ID# OUT vee 50u
    END
    }
    { tr ';' '\n' <<END
    VCC vcc 0 12;VEE vee 0 -12;VI i 0 0
    R1 i a 10k;R2 lp a 10k;R3 hp a 10k;R4 bp q 15k;R5 q 0 10k
    R6 hp m1 10k;C6 m1 bp 10n;R7 bp m2 10k;C7 m2 lp 10n
    END
    op 0 q a hp; op 1 0 m1 bp; op 2 0 m2 lp; } | tmp/main

**The right answer** is a report with `lp` at -5.41896 mV, and `bp` and `hp` at -1.69678 mV. With no
input, each output rests at ground but for the op-amps' offsets. The separate solver balances this point
to 1e-52 A, by README.md's equations. With `VI i 0 2` the program does solve it, and agrees with that
solver: `lp` is -2.00542 V. Where a circuit rests with no signal is just what SPEC.md asks for.

**The program** works for about 3 s, prints no voltages, and exits with 3:

    bias: no steady state was found: ramping the supplies stopped at 4.2%

Of 150 such filters, with random resistors and inputs, on ±5 to ±15 V and at -40, 27 or 85 °C, **101 got
no answer**. The separate solver found the working point of all 101.

A Tow-Thomas filter of the same op-amps fails too, at 23 of 28 settings of its supplies and input. For
one, keep the line with `VCC`, and use these parts and op-amps. `bp` should be -1.69678 mV, and `o`
-3.39008 mV. The program gives the same message.

    R1 i a 10k;RQ a bp 47k;C1 a bp 10n;R2 bp b 10k;C2 b lp 10n;R3 lp c 10k;R4 c o 10k;R5 o a 10k
    op 0 0 a bp; op 1 0 b lp; op 2 0 c o

The same op-amp always solved in followers, inverting and instrumentation amplifiers, DC servos and
Sallen-Key filters.

### More known gaps that could hurt a user, for the owner to decide
5. **Nothing says that a circuit has a second steady state.** NOTES.md allows that, but README.md warns
   only of unstable ones. This band-gap reference is shown working, with `o` at 1.04167 V, no warning and
   exit code 0. But its start-up resistor is too weak: it also balances with `o` at 265 mV, where a real
   one could stick.

       VCC vcc 0 5
       .model n npn vaf=100
       .model p pnp vaf=100
       Q1 c1 o e1 n is=8e-14
       Q2 c2 o e2 n
       R1 e1 e2 2.2k
       R2 e2 0 10k
       Q3 c1 c1 vcc p
       Q4 c2 c1 vcc p
       Q5 vcc c2 o n
       RL o 0 10k
       RS vcc o 180k

6. **Corners can take many minutes, with no sign of progress.** One of the op-amps above, as an inverting
   amplifier with 12 things that vary, takes 48 s. At that rate, the 16 that are allowed would take
   13 minutes. I stopped a 555 timer with 16 after five minutes.

### Harmless
NOTES.md says that any invisible character is refused, but a control code or U+2800, the blank Braille
cell, is accepted in a name and makes another node. The tables show a control code as U+FFFD.
