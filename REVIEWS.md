# Reviews

## 2027-01-09, at a2ee1ca

Tried on the built program: bad and odd rig files, and one read through a link or a pipe; odd commands and huge numbers; late, empty and foreign frames; tops at the edges of preheat and of 25%, on a tripped circuit and during a test; polls of a 512-circuit rig, which took under 0.4 ms each; and the gaps below.

A caller that isn't committed also ran about 4,000 random one-phase rigs, each with a random show of levels, tops, blown and replaced lamps, resets and checks. In no tick was a finding more than 5 W from the truth. Every check ended, and no safety circuit was left held back.

### One bug: testing one circuit trips another's breaker

It's minor, since it needs a breaker that only just carries its circuit's preheat.

    {"volts": 238, "phase_limit_amps": [40, 40, 40], "circuits": [
      {"number": 1, "phase": 1, "breaker_amps": 16, "preheat_percent": 4,
       "lamps": [2000, 2000, 2000, 2000, 2000, 2000, 2000, 2000, 2000, 2000, 2000, 2000]},
      {"number": 2, "phase": 1, "breaker_amps": 100, "preheat_percent": 0,
       "lamps": [5000, 5000, 5000, 5000]}]}

- **Input:** Start that rig, and set no levels. After 150 seconds send `check 2`, and 50 seconds later, `status`.
- **Right answer:** Circuit 1 is `state=preheat`. Rule 12 in NOTES.md says that a test never trips a breaker. Without the `check`, it held at `state=preheat amps=18.08 heat=99.6` from 150 seconds until the run ended at 300.
- **What happened:** Circuit 1, which was never in line, was `off` during the test, went back to `preheat`, and was `tripped` 50 seconds after the `check`. It did so in both of two runs.

### For the owner to decide

These follow from what README.md or NOTES.md says, and look deliberate, but each could hurt a user. All are at 230 V with 40 A phases, unless they say otherwise.

1. **After `fit` changes a wattage, a blown lamp can pass, and a good one can be blamed.** With lamps of 500 and 500 W learned, `fit 2 1 1000` and `blow 2 2` give `lamps=ok`, in `status` and in a check. With 1000 and 500 W learned, `fit 1 1 500` gives `lamps=lost watts=500 likely=1x500`, though both lamps work. Rule 7, as it's worded, allows neither. Should `fit` move the normal load?
2. **`learn` on a dark circuit hides a lamp that blows later.** With 1000 and 650 W, `learn 1` at level 0, then `blow 1 2` and `check`, give `lamps=ok` and `normal=1000`.
3. **A switched circuit can stay dark on a nearly empty phase.** A rig with two `high` switched circuits of 900 W is accepted, but the second can't start while the first is on. After 30 seconds it was still `reduced`, with a `low` dimmer at full and the phase at 8.26 A. README.md's example of one that a safety surge puts out also happens as it says.
4. **A cue just after a check can trip a breaker.** Four 2000 W lamps on a 16 A breaker and a 100 A phase survive 3 seconds at full, with a heat of 76. The same cue trips it if it's sent as soon as `results` says `left=0`.
5. **A small switched lamp can delay an important dimmer.** On a 42 A phase with 9,100 W of `normal` dimmers at full and a `low` switched 25 W lamp on, a `high` 2000 W dimmer took 20 seconds to reach level 25.
6. **A blackout empties `faults`.** A circuit that was listed as `lost` gives `faults=0` at level 0, and counts only as unknown.
7. **A switched circuit is refused a top below 100,** though the ticket gives each circuit one. That's the open question in NOTES.md.

## 2027-01-09, at 0f6c1a0

This review looked where the one above didn't: at fades and overlapping cues, at how a rack settles, and at the socket.

Tried on the built program, with nothing found: a second rack on the same port; IPv6 and a host name; senders that vanish before their reply; 500 polls timed to meet the 100 ms wait; stalls of 3 to 10 seconds while frames arrive; and 900,000 frames and 150,000 sender addresses, each of which left its memory at about 2.5 MB.

A caller that isn't committed also found nothing in these:
- About 1,100 random shows were left for 20 minutes. No circuit flickered, stayed `warming` or `settling`, or raised a false alarm, and no safety circuit stayed held back.
- About 26,000 runs blew a lamp on a circuit of 5 to 60 kW, often near 25% or reduced. The first reading was always within 2 W.
- On rigs chosen to make a check's look ahead at a breaker slow, a tick took under 2 ms.

### One bug: a dimmer's surge dips an equal that was at its level

The dip lasts under a second, but it can more than halve the output, and ordinary overlapping cues cause it. The two circuits here are both `normal`, and they fit the phase together at full.

    {"phase_limit_amps": [40, 40, 40], "circuits": [
      {"number": 1, "phase": 1, "breaker_amps": 100, "lamps": [2000, 2000]},
      {"number": 2, "phase": 1, "breaker_amps": 100, "lamps": [5000]}]}

Each input starts 10 seconds after a fresh rack does, and each gave the same dip in both of two runs.

**During a fade**
- **Input:** With 44 frames a second, fade circuit 2 from 0 to 255 over 3 seconds. One second into the fade, snap circuit 1 to 255.
- **Right answer:** Circuit 2 was `state=on output=32.5 amps=27.4`. Circuit 1 settles at 17.39 A, so circuit 2 should keep the other 22.6 A. Rule 10 in NOTES.md says that a stage dimmer's surge dips only less important dimmers, and README.md says that it never takes from its equals.
- **What happened:** Circuit 2 fell to `state=warming output=13.3 amps=11.04` while its fader was rising, and took 0.7 seconds to get back to 32.5. Circuit 1 was drawing 28.96 A. Without the snap, circuit 2 never fell.

**At a level that doesn't move**
- **Input:** Send `level 2 128`, and 0.7 seconds later, `level 1 255`.
- **Right answer:** Circuit 2 was `state=on output=50.2 amps=23.75`, and should again keep 22.6 A. With the two circuits' numbers exchanged it does, and falls only to 48.2.
- **What happened:** It fell to `output=30.4 amps=14.19`, and was below its level for 0.7 seconds. Circuit 1 was drawing 25.81 A.

**With plenty of room,** where circuit 2 has one 2000 W lamp instead
- **Input:** Send `level 2 64`, 0.5 seconds later `level 1 255`, and 0.05 seconds after that `level 2 65`.
- **Right answer:** Circuit 2 doesn't fall below the `output=25.1 amps=6.59` that it had. Without the `level 2 65`, it holds just that.
- **What happened:** Raising its fader by one step took it down to `output=14.5 amps=3.76`, and it was below 25.1 for 0.15 seconds. Circuit 1 was drawing 36.24 A.

README.md does say that warming dimmers are served by circuit number. But in each case circuit 2 was `on` when the surge began, and NOTES.md says that only a more important dimmer may dip such a one for a surge.

### For the owner to decide

These follow from what README.md or the tickets say, but each could hurt a user. All were seen on the built program, at 230 V with one 40 A phase and 100 A breakers.

1. **A check can dim the show by way of the preheat that it takes.** A `low` dimmer of 5000 and 2000 W is at full, and a `high` one with two 2000 W lamps and a preheat of 10 is set to 51. The `low` one stays at 100.0. But if a third circuit, with two 5000 W lamps, has been under test for 15 seconds, the same cue dips it to 69.4, and it's short for 1.2 seconds. Rule 11, as it's worded, doesn't allow that.
2. **A less important dimmer that starts can dip a more important one.** A `low` switched 25 W lamp is on. A `high` 2000 W dimmer is set to 64, and 0.3 seconds later a `normal` one of 5000 and 3000 W is set to 255. The `high` one falls from `on` at 25.1 to 15.9, and is short for 1.2 seconds. With the switched lamp off, it holds. NOTES.md says, with no such exception, that a dimmer at its level keeps its current ahead of any that's held back.
3. **One safety dimmer's surge dips another that's at its level.** Safety circuit 2, of 2000 W, has been at 64 for 0.5 seconds when safety circuit 1, with two 2000 W lamps, is set to 255. Circuit 2 falls from 25.1 to 13.8, and is short for 0.2 seconds. Two stage dimmers don't do that. Should safety lighting have the same protection?
4. **A desk that repeats `check` can keep the last circuits from being tested.** With six circuits of 1000 W and a `check` every 10 seconds, circuits 5 and 6 had no result after 90 seconds. Each repeat puts the low numbers back at the head of the line.
