# Notes

## Rules that must always hold
1. No phase ever carries more than its limit, even for a moment.
2. Safety lighting is never reduced to make room for stage lighting.
3. A circuit is reduced only when its phase is short of current, and less important circuits give way first.
4. A switched circuit gets full power or none.
5. A tripped breaker stays off until it has cooled and been reset.
6. A circuit that is too dim to measure is reported as unknown, and never as good or bad. A check's result is a record of when it was found.
7. A lost lamp is reported with its likely wattage, and a healthy circuit is never said to have lost one, even after a change of wattage. Unless `learn` is sent, that includes a lamp that blows before its circuit is first measured.
8. The likely lamps are always ones that the circuit has.
9. A stage dimmer's surge dips only less important dimmers, and never puts a lit switched circuit out. In safety lighting too, a dimmer that has reached its level isn't dipped for the surge of an equal or less important one.
10. A check takes nothing from the show: no lit circuit is dimmed, held back or put out for a test.
11. A test never trips a breaker, and with the desk at blackout, a whole check trips none that would otherwise have held.
12. A circuit's result is `ok` only if it was really measured in its turn.
13. No circuit ever puts out more than its top.

## Other rules
These are the ones that neither SPEC.md nor README.md gives.

### Time, frames and commands
- If the process stalls for over 5 seconds, the rack logs that and goes on from where it was. That time counts toward neither a result's age nor a test's 20 seconds.
- Nothing outlasts a restart. Each run is a new, cold rack with its breakers closed, and nothing learned or tested.
- Levels hold when a desk falls silent, and so do the slots that a short frame doesn't reach.
- With several desks, the latest frame wins. A frame is dropped if its sequence number is behind that of the latest one, when that came from the same sender in the last second. A jump of 128 or more counts as behind, so a desk should count each universe separately.
- A command has at most 64 bytes. One address may send 500 a second, in bursts of 1,000, and any more are dropped.

### Sharing a phase
- Safety lighting obeys the desk and its top, so it starts dark, and its breakers can trip. If its cold surges don't fit together, they go one after another. They may dip the stage.
- Dimmers of one priority that are reduced each get the same fraction of their steady current, which is what they would draw without any surge.
- While a warming stage dimmer has a less important one that it could dip, spare current goes toward three times its settled current before any other surge may have more than that. Otherwise the spare current goes to one whole surge after another.
- A place comes ahead of any new surge, except that a more important stage dimmer that's short of three times its settled current may dip a stage dimmer that has one.
- Dimmers that have places each keep what they're drawing, by priority and then by number, before any makes up what it has lost.
- A switched circuit that's on has power, and so shields more important dimmers, even if all its lamps have blown.
- A switched circuit can't be eased on, so it waits until there's room for its whole cold surge. That surge may briefly dip dimmers of its own priority, and any of a lower one.
- A switched circuit that's on comes ahead of one of the same priority that's starting, or that has just been given a cold lamp. If there's no room for that lamp's surge, its own circuit goes out, and waits to start again.

### Preheat
- A level at or below the preheat has no priority. Of the stage's circuits, the least important lose their preheat first, and then the highest numbers. A safety circuit's preheat comes ahead of the stage.
- Preheat counts as a danger to its breaker, or *delicate*, if it settles above the breaker's rating. Once a test has drawn on its phase, it's the last of the stage's preheat to be lost, until it goes short or is lit.
- While delicate preheat is short of current, or will be once hot lamps have cooled, no test on its phase gets more than its own preheat. Rule 11 then outranks taking the harmless preheat, since any lamp that a test warms or cools would change what's left for the delicate one.

### Breakers and lamps
- A breaker carries 113% of its rating forever, trips in about 8 seconds at twice its rating, and takes about 14 seconds to cool, or longer if one tick took it far past its tripping heat. Resetting one that hasn't tripped does nothing.
- Lost lamps are found from the output voltage and a 1 mA meter, and never from knowing which was blown.
- A lost lamp stays reported, whenever the circuit can be measured, until it's replaced or `learn` is sent.
- `fit` is refused if the rig file would have been refused with that lamp. Blown lamps still count, so each can always be replaced by one of its wattage. Fitting a working lamp's own wattage leaves it as it is.

### Checks
- A lit or tripped circuit waits in line like any other. Its turn takes no time, so the next in line starts in the same tick.
- A result comes from the reading in the last tick of its circuit's turn, so a lamp that blew just before isn't missed. The circuit shows `testing` until the tick after.
- A switched circuit that the desk lights during its test counts as starting, so the test doesn't put it ahead of its equals.
- `why=hot` goes by the current that the test would really get, and counts the preheat that would follow it, which could otherwise trip a small breaker. It's also the result for a breaker that's still above 90 from earlier use.
- A test's 20 seconds include any time that it waits for current. `fit`, `learn` and a repeated `check` don't restart them.
