# Reviews

## 2027-01-07, after capacitors and inductors

### What I tried
- 20,000 random netlists with every kind of part, from -100 to 200 °C. About 9,900 of them solved
  with no junction warning, and I compared each printed number with a separate 70-digit solver. Some
  4,300 got no answer. All but five of those named an overdriven junction, and I didn't follow them up.
- 9,000 working circuits: band-gap references, and amplifiers, rectifiers, regulators, triggers and
  filters made of 741-style op-amps.
- Odd spellings of sizes and names, a byte-order mark, title lines, loops of inductors, and nodes that
  only capacitors reach.
- Large netlists: 4,000 stages with chokes (0.4 s), a 200 by 200 mesh (11 s), and one overdriven
  junction among 300 good stages (2 s).

I found nothing wrong with capacitors or inductors, no panic, and no printed answer that's wrong by
enough to matter.

### Bug: a working active filter gets no answer at some temperatures
The input is a state-variable filter of three 741-style op-amps, with 0.5 V in, at 125 °C:

    op() { sed "s/#/_$1/g; s/PLUS/$2/; s/MINUS/$3/; s/OUT/$4/g" <<END | tr ';' '\n'
    Q1# c1# PLUS e1# n;Q2# c1# MINUS e2# n;Q3# c3# b34# e1# p;Q4# c4# b34# e2# p
    Q5# c3# b5# e5# n;Q6# c4# b5# e6# n;Q7# vcc c3# b5# n;R1# e5# vee 1k;R2# e6# vee 1k
    R3# b5# vee 50k;Q8# c1# c1# vcc p;Q9# b34# c1# vcc p;Q10# b34# b10# e10# n;R4# e10# vee 5k
    Q11# b10# b10# vee n;R5# b12# b10# 39k;Q12# b12# b12# vcc p;Q13# b14# b12# vcc p
    Q14# vcc b14# e14# n;R6# e14# OUT 27;Q15# b14# e14# OUT n;Q18# b14# b18# b20# n
    R7# b14# b18# 4.5k;R8# b18# b20# 7.5k;Q20# vee b20# e20# p;R10# e20# OUT 50
    Q16# b20# c4# b17# n;Q17# b20# b17# e17# n;R9# b17# vee 50k;R11# e17# vee 50
    Q22# c4# e17# vee n;C1# b14# c4# 30p
    END
    }
    { tr ';' '\n' <<END
    VCC vcc 0 12;VEE vee 0 -12;.model n npn is=1e-13;.model p pnp is=1e-16;.temp 125;VI i 0 0.5
    R1 i a 10k;R2 lp a 10k;R3 hp a 10k;R4 bp q 15k;R5 q 0 10k
    R6 hp m1 4.7k;C6 m1 bp 10n;R7 bp m2 4.7k;C7 m2 lp 10n
    END
    op 0 q a hp; op 1 0 m1 bp; op 2 0 m2 lp; } | tmp/main

**The right answer** is a report with `lp` at -498.482 mV, `bp` at 1.18317 mV and `hp` at 1.18271 mV.
The filter has a gain of -1 at DC, and no op-amp is near a rail. The separate solver balances this
point to 1e-47 A, by README.md's equations. The program itself gives `lp` as -498.538 mV at 124 °C
and -498.421 mV at 126 °C, with no warning. Finding such a point is the job that SPEC.md gives it.

**The program** works for about 9 s, prints no voltages, and exits with 3:

    bias: no steady state was found: ramping the supplies stopped at 6.4%

With `.temp -40 27 125`, that one corner loses the whole report, the nominal one too.

It's rare, but not a single point. Of 500 such filters with random constants, 7 got no answer, and so
did 17 of a grid of 288 with round ones. Each failure that I looked at was at 85 °C or more, with the
NPN's `is` some 100 times the PNP's or more. None of the other working circuits failed.

### Known gaps that could hurt a user, for the owner to decide
1. **An overload between corners is missed, and the exit code is 0.** The stage below shows a "Highest
   power" of 26.3416 mW for Q1. With `bf=250`, which is within its limits, Q1 takes 36.0168 mW.
   README.md says that this can happen, but the report doesn't.

       VCC vcc 0 12
       RB vcc b 470k
       RC vcc c 1k
       Q1 c b 0 npn bf=120 bfmin=100 bfmax=450 pmax=30m

2. **Two unstable stages hide each other.** Two symmetric flip-flops on 5 V (1k loads, 10k to each
   base) are printed at their midpoints, with all four transistors active. That has its warning on an
   ideal supply, or behind a choke. It has none once the choke has 0.1 ohm of winding in series, or
   a 1meg resistor joins the two stages. README.md names only the supply resistor.
3. **A junction that would break down gets no warning below 1 kV.** A transistor with Vbe at -12 V is
   just in `cutoff`, though a real one breaks down near -6 V. A Zener listed as a plain diode blocks.
4. **Chokes in parallel are refused,** as NOTES.md's open question says, though every voltage has one
   answer and only their shares of the current don't. The refusal names them.

### Harmless
In 53 of the random netlists, a tiny value's last digits were off, as in -13.1147 fA for -13.0737 fA,
or a Vce of -47.6628 uV for -47.6581 uV at an open emitter.
