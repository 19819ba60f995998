# Reviews

## 2027-01-09, at a2ee1ca

Tried on the built program: bad and odd rig files, and one read through a link or a pipe; odd commands and huge numbers; late, empty and foreign frames; tops at the edges of preheat and of 25%, on a tripped circuit and during a test; polls of a 512-circuit rig, which took under 0.4 ms each; and the gaps below.

A caller that isn't committed also ran about 4,000 random one-phase rigs, each with a random show of levels, tops, blown and replaced lamps, resets and checks. In no tick was a finding more than 5 W from the truth. Every check ended, and no safety circuit was left held back.

### One bug: testing one circuit trips another's breaker

It's minor, since it needs a breaker that only just carries its circuit's preheat.

    {"volts": 238, "phase_limit_amps": [40, 40, 40], "circuits": [
      {"number": 1, "phase": 1, "breaker_amps": 16, "preheat_percent": 4,
       "lamps": [2000, 2000, 2000, 2000, 2000, 2000, 2000, 2000, 2000, 2000, 2000, 2000]},
      {"number": 2, "phase": 1, "breaker_amps": 100, "preheat_percent": 0,
       "lamps": [5000, 5000, 5000, 5000]}]}

- **Input:** Start that rig, and set no levels. After 150 seconds send `check 2`, and 50 seconds later, `status`.
- **Right answer:** Circuit 1 is `state=preheat`. Rule 12 in NOTES.md says that a test never trips a breaker. Without the `check`, it held at `state=preheat amps=18.08 heat=99.6` from 150 seconds until the run ended at 300.
- **What happened:** Circuit 1, which was never in line, was `off` during the test, went back to `preheat`, and was `tripped` 50 seconds after the `check`. It did so in both of two runs.

### For the owner to decide

These follow from what README.md or NOTES.md says, and look deliberate, but each could hurt a user. All are at 230 V with 40 A phases, unless they say otherwise.

1. **After `fit` changes a wattage, a blown lamp can pass, and a good one can be blamed.** With lamps of 500 and 500 W learned, `fit 2 1 1000` and `blow 2 2` give `lamps=ok`, in `status` and in a check. With 1000 and 500 W learned, `fit 1 1 500` gives `lamps=lost watts=500 likely=1x500`, though both lamps work. Rule 7, as it's worded, allows neither. Should `fit` move the normal load?
2. **`learn` on a dark circuit hides a lamp that blows later.** With 1000 and 650 W, `learn 1` at level 0, then `blow 1 2` and `check`, give `lamps=ok` and `normal=1000`.
3. **A switched circuit can stay dark on a nearly empty phase.** A rig with two `high` switched circuits of 900 W is accepted, but the second can't start while the first is on. After 30 seconds it was still `reduced`, with a `low` dimmer at full and the phase at 8.26 A. README.md's example of one that a safety surge puts out also happens as it says.
4. **A cue just after a check can trip a breaker.** Four 2000 W lamps on a 16 A breaker and a 100 A phase survive 3 seconds at full, with a heat of 76. The same cue trips it if it's sent as soon as `results` says `left=0`.
5. **A small switched lamp can delay an important dimmer.** On a 42 A phase with 9,100 W of `normal` dimmers at full and a `low` switched 25 W lamp on, a `high` 2000 W dimmer took 20 seconds to reach level 25.
6. **A blackout empties `faults`.** A circuit that was listed as `lost` gives `faults=0` at level 0, and counts only as unknown.
7. **A switched circuit is refused a top below 100,** though the ticket gives each circuit one. That's the open question in NOTES.md.
