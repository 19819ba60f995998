// Who may be held back for whom, in terms of what a phase's circuits put out in a tick. These don't
// mention demands or grants, so that a slip in working those out can't be in the rules too. Each is
// proved from the rule of the same name in grant_rules.stet, if there is one.
import ./circuit { Circuit }

// The most that a circuit was allowed, judging by what it drew.
pub spec fn allowance(before: [Circuit], after: [Circuit], at: Int) -> Int {
  if 0 <= at < before.size and at < after.size {
    after[at].current + before[at].rounding()
  } else {
    0
  }
}

// A dimmer is held back only if its phase is full.
pub spec fn dims_only_when_full(before: [Circuit], after: [Circuit], limit: Int) -> Bool {
  every circuit in after {
    if circuit.curve is not :switched and circuit.is_held_back() {
      range_list(0, after.size).sum(at => allowance(before, after, at)) >= limit
    }
  }
}

// While any less important circuit draws current, a lit dimmer is held back only in its surge.
pub spec fn dims_by_priority(before: [Circuit], after: [Circuit]) -> Bool {
  before.size == after.size and every at, circuit in after {
    every other in after {
      if circuit.is_lit_dimmer()
          and Int(other.priority) > Int(circuit.priority)
          and other.current > 0 {
        not circuit.is_held_back()
          or (circuit.state is :warming
            and allowance(before, after, at) >= circuit.settled_current())
      }
    }
  }
}

// No stage dimmer's surge may dip this one while a less important switched circuit has power.
pub spec fn is_shielded(dimmer: Circuit, circuits: [Circuit]) -> Bool {
  any other in circuits {
    other.curve is :switched and other.has_power() and Int(other.priority) > Int(dimmer.priority)
  }
}

// A lit dimmer that's held back has three times its settled current, or else there's no less
// important dimmer left that could give way.
pub spec fn warms_by_priority(before: [Circuit], after: [Circuit]) -> Bool {
  before.size == after.size and every at, circuit in after {
    every other in after {
      if circuit.is_lit_dimmer()
          and circuit.is_held_back()
          and allowance(before, after, at) < 3 * circuit.settled_current()
          and other.curve is not :switched
          and Int(other.priority) > Int(circuit.priority) {
        other.current == 0 or is_shielded(other, after)
      }
    }
  }
}

pub spec fn is_stage_dimmer(circuit: Circuit) -> Bool {
  circuit.is_lit_dimmer() and circuit.priority is not :safety
}

// While a stage dimmer is reduced, only more important ones draw any surge, and none does if it's
// shielded. Theirs is within three times their settled current, or what keeps them at their level.
pub spec fn dips_only_less_important(before: [Circuit], after: [Circuit]) -> Bool {
  before.size == after.size and every dipped in after {
    every at, surging in after {
      if is_stage_dimmer(dipped)
          and dipped.state is :reduced
          and is_stage_dimmer(surging)
          and surging.current > surging.settled_current() {
        Int(surging.priority) < Int(dipped.priority)
          and not is_shielded(dipped, after)
          and surging.current <= max(3 * surging.settled_current(), before[at].place_current())
      }
    }
  }
}

// A stage dimmer that has reached its level keeps what it drew then, up to three times its settled
// current, ahead of any new surge of an equal or less important one.
pub spec fn keeps_places(before: [Circuit], after: [Circuit]) -> Bool {
  before.size == after.size and every at, circuit in after {
    every other_at, other in after {
      if is_stage_dimmer(circuit)
          and circuit.is_held_back()
          and allowance(before, after, at)
            < min(before[at].place_current(), 3 * circuit.settled_current())
          and other.is_lit_dimmer()
          and Int(other.priority) >= Int(circuit.priority) {
        other.current <= max(other.settled_current(), before[other_at].place_current())
      }
    }
  }
}

// While such a dimmer is falling, no equal or less important one's surge grows, unless a more
// important stage dimmer is surging too.
pub spec fn keeps_drawn_current(before: [Circuit], after: [Circuit]) -> Bool {
  before.size == after.size and every at, circuit in after {
    every other_at, other in after {
      if is_stage_dimmer(circuit)
          and circuit.is_held_back()
          and allowance(before, after, at) < min(before[at].place_current(), before[at].current + 1)
          and allowance(before, after, at) < 3 * circuit.settled_current()
          and other.is_lit_dimmer()
          and Int(other.priority) >= Int(circuit.priority)
          and other.current > max(other.settled_current(), before[other_at].current + 1) {
        any third_at, third in after {
          is_stage_dimmer(third)
            and Int(third.priority) < Int(circuit.priority)
            and allowance(before, after, third_at) > third.settled_current()
        }
      }
    }
  }
}

// A safety dimmer that has reached its level keeps all that it drew then ahead of another's new
// surge, and while it's falling, no other's surge grows.
pub spec fn keeps_safety_places(before: [Circuit], after: [Circuit]) -> Bool {
  before.size == after.size and every at, circuit in after {
    every other_at, other in after {
      if circuit.priority is :safety
          and circuit.is_lit_dimmer()
          and circuit.is_held_back()
          and allowance(before, after, at) < before[at].place_current()
          and other.is_lit_dimmer()
          and other.current > other.settled_current() {
        other.current <= before[other_at].place_current()
          and if allowance(before, after, at) <= before[at].current {
            other.current <= before[other_at].current + 1
          }
      }
    }
  }
}

// The stage draws nothing while a safety dimmer is held back, even in its surge or its preheat.
pub spec fn dims_safety_last(circuits: [Circuit]) -> Bool {
  every circuit in circuits {
    every other in circuits {
      if circuit.priority is :safety and circuit.curve is not :switched and circuit.is_held_back() {
        other.priority is :safety or other.current == 0
      }
    }
  }
}

// The stage draws no preheat while any lit dimmer is held back.
pub spec fn drops_preheat_first(circuits: [Circuit]) -> Bool {
  every circuit in circuits {
    every other in circuits {
      if circuit.is_lit_dimmer() and circuit.is_held_back() and other.current > 0 {
        other.priority is :safety or other.curve is :switched or other.is_lit_dimmer()
      }
    }
  }
}

// A switched circuit gives way to more important circuits, and to switched ones of its own
// priority, unless it's on and they're only starting.
pub spec fn gives_way(switched: Circuit, other: Circuit) -> Bool {
  if other.priority != switched.priority { return Int(other.priority) < Int(switched.priority) }
  other.curve is :switched and (other.has_power() or not switched.has_power())
}

// How much of another's allowance a switched circuit has to fit beside. One that's on, and needs no
// more than it drew, leaves its equals only what they drew too, so no surge of theirs puts it out.
pub spec fn room_owed(switched: Circuit, other: Circuit, allowed: Int) -> Int {
  if not gives_way(switched, other) { return 0 }
  if switched.is_on_without_surge() and other.priority == switched.priority {
    min(allowed, other.current)
  } else {
    allowed
  }
}

pub spec fn allowance_ahead(switched: Circuit, before: [Circuit], after: [Circuit]) -> Int {
  range_list(0, before.size)
    .sum(at => room_owed(switched, before[at], allowance(before, after, at)))
}

// The most that a circuit may keep from a switched one. For a stage dimmer, that leaves out its
// surge and its preheat.
pub spec fn need(before: [Circuit], after: [Circuit], at: Int) -> Int {
  circuit = after.get(at) else return 0
  if circuit.priority is :safety or circuit.curve is :switched {
    return allowance(before, after, at)
  }

  if circuit.is_lit_dimmer() { circuit.settled_current() } else { 0 }
}

pub spec fn need_ahead(switched: Circuit, before: [Circuit], after: [Circuit]) -> Int {
  range_list(0, before.size).sum(at => room_owed(switched, before[at], need(before, after, at)))
}

// A switched circuit is kept off only if it doesn't fit beside those that it gives way to, both as
// they are and as the stage dimmers among them will be once they're warm.
pub spec fn switches_by_priority(before: [Circuit], after: [Circuit], limit: Int) -> Bool {
  before.size == after.size and every at, circuit in before {
    if circuit.curve is :switched and after[at].is_held_back() {
      allowance_ahead(circuit, before, after) + circuit.current_at_full() > limit
        and need_ahead(circuit, before, after) + circuit.current_at_full() > limit
    }
  }
}

pub spec fn had_turn(circuit: Circuit) -> Bool {
  circuit.state is :testing or circuit.has_new_result()
}

// Only one circuit is tested at a time. A circuit has its turn only if it's under test, or if none
// is and all those ahead of it in line have just had their results.
pub spec fn tests_in_turn(before: [Circuit], after: [Circuit]) -> Bool {
  before.size == after.size and every at, circuit in before {
    if had_turn(after[at]) {
      circuit.check.progress is not :idle and every other_at, other in before {
        if circuit.check.progress is :in_line { other.check.progress is not :under_test(_) }
          and if other_at < at {
            after[other_at].state is not :testing
              and if circuit.check.progress is :in_line and other.check.progress is :in_line {
                after[other_at].has_new_result()
              }
          }
      }
    }
  }
}
