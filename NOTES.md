# Notes

## Open questions
SPEC.md is a brief, so these were decided here. The owner may want them otherwise.

- **What overloads the model?** A mean sideways force of over 30 N. Gusts and twist aren't rated.
- **What if a turn passes through an angle that can't take the speed?** SPEC.md only refuses a speed
  at the requested angle. The turn is accepted, and the fan slows down for it.
- **How long does a zero last?** Ten minutes, and a recording has to end within them.
- **Who is in charge when several scripts connect?** All of them: there's one tunnel, and no sign-in
  or lock. A change by one interrupts another's recording, so anyone can always stop the fan.
- **How does a tap get blocked?** Two are blocked at the start, and scripts can block and unblock
  any. The scanner knows which they are, and doesn't have to detect them.

## Rules that must always hold
1. The model is never overloaded: not at the angle I asked for, and not on the way there.
2. The sensors are never zeroed while air is moving.
3. A result comes only from air and a turntable that had settled, at the speed and angle it names.
4. A result is never based on a missing or stale zero.
5. Every tap that was filled in is named, and it's filled in only from neighbors that were measured.
6. Every tap counts toward the force and twist once, in proportion to its area.
