# Notes

## Open questions
- **May a phase go over its limit for a moment?** SPEC.md doesn't say, so it may not, even for one half-cycle. A switched circuit can't be eased on, so it waits until there is room for its whole cold surge, and a rig in which there could never be room is refused.
- **What if safety lighting alone needs more than a phase has?** A rig whose warm safety lamps don't fit is refused. If only their cold surges don't fit, safety circuits take turns among themselves.
- **Does safety lighting obey the desk?** It does, since SPEC.md only forbids reducing it for stage lighting. It starts dark, and its breakers can trip.
- **Should anything outlast a restart?** Nothing does. Each run is a new, cold rack with its breakers closed and nothing learned, so that a test of a desk can be repeated.

## Rules that must always hold
1. No phase ever carries more than its limit.
2. Safety lighting is never reduced to make room for stage lighting.
3. A circuit is reduced only when its phase is short of current, and less important circuits give way first.
4. A switched circuit gets full power or none.
5. A tripped breaker stays off until it has cooled and been reset.
6. A circuit that is too dim to measure is reported as unknown, and never as good or bad.
7. A lost lamp is reported with its likely wattage, and a healthy circuit is never said to have lost one.
