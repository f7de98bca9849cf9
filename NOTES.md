# Notes

## Open questions
- **Should a loud, steady tone be cut if nobody saw it grow?** A howl that hits the amplifier's ceiling at once sounds just like a whistle that never wavers. For now it's cut once it has outlasted the longest whistle, which the crew sets.
- **Is the depth limit for each cut, or for all of them together?** For now it's for each. Two cuts never share a pitch, but where neighbors overlap, their losses add up.
- **How near to a protected frequency may a cut be?** For now its whole width has to stay clear, so a howl just outside a protected band is left alone too.

## Rules that must always hold
1. There are never more cuts than the crew allows.
2. No cut is ever deeper than the crew allows.
3. A protected frequency is never chosen for a cut.
4. A peak that's shorter than the persistence time never earns a cut.
5. With no cuts active, samples pass through exactly.
6. No audio can crash the mixer, or make its audio thread wait for memory.
7. A howl gets cut, and singing, whistles and drums are spared as far as they can be told from one.
