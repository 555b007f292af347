# Notes

## Open questions
- SPEC.md says that the arithmetic never wraps around, but an angle has to start again after a full
  turn. That's taken to be allowed. It's done in one place, as an explicit remainder.

## Rules that must always hold
1. The motor never carries more than 12 A, and the supply stays between 36 V and 60 V, even while
   braking.
2. The firmware's arithmetic never overflows or wraps, whatever its sensors read.
3. While the observer is in charge, its angle is within 15 electrical degrees of the true one.
4. A failed start ends in a reported fault with the drive off, and the drive never comes back on.
5. An unbalanced load is braked gently to a standstill, and a balanced one is left to finish.
6. The firmware knows nothing of the machine but its phase currents and its supply voltage.
7. A cycle of several minutes runs in seconds, and no tick allocates.
