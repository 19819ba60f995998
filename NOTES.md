# Notes

## Open questions
None.

## Rules that must always hold
1. No phase ever carries more than its limit, even for a moment.
2. Safety lighting is never reduced to make room for stage lighting.
3. A circuit is reduced only when its phase is short of current, and less important circuits give way first.
4. A switched circuit gets full power or none.
5. A tripped breaker stays off until it has cooled and been reset.
6. A circuit that is too dim to measure is reported as unknown, and never as good or bad. A check's result is a record of when it was found.
7. A lost lamp is reported with its likely wattage, and a healthy circuit is never said to have lost one.
8. Unless `learn` is sent, a lamp that blows before its circuit is first measured is reported like any other.
9. The likely lamps are always ones that the circuit has.
10. A stage dimmer's surge dips only less important dimmers, and never puts a lit switched circuit out.
11. A check takes nothing from the show: no lit circuit is dimmed, held back or put out for a test.
12. A test never trips a breaker.
13. A circuit's result is `ok` only if it was really measured in its turn.
14. No circuit ever puts out more than its top.
15. With every top at 100, every answer is what it would be if there were no tops.
16. A dimmer that has reached its level isn't dipped for the surge of an equal or less important dimmer, in safety or stage lighting.
17. After a change of wattage, a lost lamp is reported and a healthy circuit is never said to have lost one.
18. With the desk at blackout, a check trips no breaker that would otherwise have held.

## Other rules
- The rack moves in ticks of 10 ms, so a command shows in the output and the current from the next tick. A new top shows in `top=` only then too, so no line has an output above its top.
- A switched circuit is refused a top below 100, in the rig file and by `top`.
- Levels hold when a desk falls silent, and so do the slots that a short frame doesn't reach.
- With several desks, the latest frame wins. A frame is dropped if its sequence number is behind that of the latest one, when that came from the same sender in the last second. A jump of 128 or more counts as behind, so a desk should count each universe separately.
- Dimmed circuits of one priority that are reduced each get the same fraction of their steady current.
- While a warming stage dimmer has a less important one that it could dip, spare current goes toward three times its settled current before any other surge may have more than that. Otherwise each whole surge has its turn at the spare current.
- A dimmer that has been `on` keeps its place until it's unlit or trips, even if its fader moves or it goes short. It keeps what it drew when last `on`, as far as its level still needs that, ahead of any new surge. Of stage dimmers, only a more important one that's short of three times its settled current may dip it for a surge.
- Dimmers that have places each keep what they're drawing, by priority and then by number, before any makes up what it has lost.
- A switched circuit that's on has power even if all its lamps have blown, so more important dimmers aren't dipped for a surge then either. One that's under test doesn't count as on.
- While a switched circuit shields a dimmer, that dimmer's settled current comes ahead of a more important one's surge, even one that's at its level.
- A switched circuit's surge can't be spread out, so it may briefly dip dimmed circuits of its own priority, and any of a lower one. So may a safety circuit's surge dip the stage.
- A switched circuit can't be eased on, so it waits until there's room for its whole cold surge. One that a surge has put out stays `reduced` until there's room for its own.
- Safety lighting obeys the desk and its top, so it starts dark, and its breakers can trip. A rig in which it can't fit when it's warm and at full voltage is refused. If only its cold surges don't fit, they take turns.
- A level at or below the preheat has no priority: a dimmer is *lit* only when its level, scaled by its top, calls for more voltage than its preheat.
- A switched circuit that's on keeps its place ahead of one of the same priority that's starting, or that has just been given a cold lamp. If there's no room for that lamp's surge, its own circuit goes out, and waits to start again.
- A stage circuit loses its preheat before any lit dimmer is reduced, and unless that preheat is delicate, before any test goes short. The least important lose theirs first, and then the highest numbers. A safety circuit's preheat comes ahead of the stage.
- Preheat counts as a danger to its breaker, or *delicate*, if it settles above the breaker's rating. Once a test has drawn on its phase, it's the last of the stage's preheat to be lost, until it goes short or is lit.
- While delicate preheat is short of current, or will be once hot lamps have cooled, no test on its phase gets more than its own preheat. Rule 18 then outranks taking the harmless preheat, since any lamp that a test warms or cools would change what's left for the delicate one.
- A breaker carries 113% of its rating forever, trips in about 8 seconds at twice its rating, and takes about 14 seconds to cool, or longer if one tick took it far past its tripping heat. Resetting one that hasn't tripped does nothing.
- A load that's within 12 W of normal is `ok`. A lost lamp stays reported, whenever the circuit can be measured, until it's replaced or `learn` is sent.
- `learn` accepts the next measurement, even if a lamp blows before it.
- An accepted `fit` that changes a socket's wattage, or fills a new socket, at once forgets the normal load and any earlier `learn`. The circuit is then measured as a fresh rack's would be.
- `faults` doesn't list a loss while its circuit is too dim to measure, so a poll during a blackout lists no lost lamps.
- Lost lamps are found from the output voltage and a 1 mA meter, and never from knowing which was blown.
- A check may leave cooler lamps and a warmer breaker. A later cue may therefore surge harder, dip a less important dimmer, or trip that breaker.
- A repeated `check` puts finished circuits back in line by number, so wait for `left=0`.
- A lit or tripped circuit waits in line like any other. Its turn takes no time, so the next in line starts in the same tick.
- A result comes from the reading in the last tick of its circuit's turn, so a lamp that blew just before isn't missed. The circuit shows `testing` until the tick after.
- A switched circuit that the desk lights during its test counts as starting, so the test wins it no place ahead of its equals.
- `why=hot` goes by the current that the test would really get, and counts the preheat that would follow it, which could otherwise trip a small breaker. It's also the result for a breaker that's still above 90 from earlier use.
- A test's 20 seconds include any time that it waits for current. `fit`, `learn` and a repeated `check` don't restart them.
- `fit` is refused if the rig file would have been refused with that lamp. Blown lamps still count, so each can always be replaced by one of its wattage. Fitting a working lamp's own wattage leaves it as it is.
- A command has at most 64 bytes. One address may send 500 a second, in bursts of 1,000, and any more are dropped. Frames and ignored datagrams don't count.
- Nothing outlasts a restart. Each run is a new, cold rack with its breakers closed, the rig file's tops, and nothing learned or tested.
- If the process stalls for over 5 seconds, the rack logs that and goes on from where it was. That time counts toward neither a result's age nor a test's 20 seconds.
