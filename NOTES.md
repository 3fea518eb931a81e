# Notes

## Open questions
- **Do slots pass while nothing is heard?** SPEC.md doesn't say, but a satellite that has set sends no counter. So the channel file gives the time between frames, and in a silence a slot has passed once its frame is half that time late.
- **What are a value's expected slots after the beacon restarts?** A counter that jumps can't be told from a run of lost frames. So a restart normally greys the older values at once, until each is heard again.
- **Can a channel be in several slots of the cycle?** Here it's in exactly one.
- **May a value be rounded at all?** Here it never is: scale and offset count in steps of the channel's resolution, so the result is exact.

## Rules that must always hold
1. A frame whose checksum fails never changes a value that I see.
2. A value goes grey exactly when two of its slots have passed without a good frame carrying it, even as the counter wraps to zero.
3. A grey value stays grey until a good frame carries it again, however long the satellite was away.
4. A value is my raw reading with its scale and offset applied, and no digit of its resolution is lost.
5. A reading only ever shows under its own channel, and a late frame never replaces a newer value.
6. When I quit, the demodulator stops and I get my terminal back.
