# Reviews

## 2027-01-08, after shifting was added (7413f2b)

I called the released library from C++, at 48 kHz with the default settings unless I say otherwise. A howl here is a sine wave that starts at -45 dB, and grows by 80 dB a second up to the level given. All the sound was synthetic.

### Bugs

**1. Three or more loud howls that are 35 to 55 Hz apart get no cut at all.**
- Input: howls at 1,000, 1,045 and 1,090 Hz, each at -12 dB, together for 60 s, with no other sound.
- Right answer: cuts, within about 6 s at the latest. Each howl grows, holds its pitch and is loud (NOTES.md, rules 7 and 8). README.md only excuses three that are within 60 Hz, and these span 90 Hz. The first two alone are cut in 0.3 s, and so are three that are 70 Hz apart.
- What it did: it never listed a cut or a waiting howl, and the output was the input. Of 200 random threes, from 200 Hz to 5 kHz, with gaps of 35 to 55 Hz and levels of -15 to -10 dB, 126 got no cut in 10 s.
- Real feedback does this, since one strong echo spaces its howls evenly. I gave hall.hpp's loudspeaker a single echo of 25 ms, at 0.5 dB over the howl point, in a quiet room. It was near full power for 114 s of 120. The first cut came at 63 s, none was left at the end, and no howl was ever reported as waiting.

**2. A loud howl is never cut while a louder one lasts, 22 to 70 Hz away.**
- Input: howls at 1,000 Hz and -6 dB, and at 1,025 Hz and -12 dB, for 60 s. Or 1,000 Hz at -3 dB with 1,040 Hz at -17 dB. Or 404 Hz at -2 dB with 474 Hz at -16 dB.
- Right answer: a cut on each. NOTES.md says so of howls that are about 20 Hz or more apart, and these are too far apart to share. Each is also loud and steady for over 6 s (rule 8).
- What it did: at 60 s, only the louder had a cut. The other lost 1.8, 0.7 and 0.1 dB, and was never reported as waiting.
- In a hall, the louder howl's cut may end this, but not if that howl is protected. With the second input and 1,000 Hz protected, 1,040 Hz got a 6 dB cut that never deepened, and was gone by 18 s. It then howled uncut to the end. By itself, with the same band, it's cut by 18 dB.

### For the owner to decide

1. **A live cut holds back the fixed cut that's meant for it** (an open question in NOTES.md). Load `1000 18`, play 1.5 s of howl at 1,020 Hz, and shift by 20. The answer is 0, and a minute later the only cut is at 1,000 Hz. The ticket would have moved it. This is the usual case if the crew shifts because they heard a howl. I warmed 12 simulated halls by 2%, with room for 24 cuts, and shifted 10 s later. In 8, a fixed cut stayed behind, and in 2 of those, none moved.
2. **A protected band or another fixed cut holds one back too** (the other open question). With `310 18` and `317 18`, a shift of -50 leaves 295 and 317 Hz. The crew is told how many moved, but not which.
3. **Small shifts put the cuts out of step,** by the ticket's own rounding. Twenty shifts of 1 take 300, 600 and 3,000 Hz to 300, 620 and 3,060 Hz. One shift of 20 would give 306, 612 and 3,060 Hz.
4. **A freed cut may not go to the howl that was reported.** With `max_cuts` at 1, load `5000 18`, and play 700 Hz at -30 dB with 3,130 Hz at -6 dB. The waiting howl is 3,130 Hz. Free the cut, and 700 Hz takes it. The loud howl was still waiting 57 s later.
5. **A howl beside a protected band doesn't deepen a cut that's already there.** With 2,400 to 2,800 Hz protected and `2850 6` loaded, a howl at 2,845 Hz leaves that cut at 6 dB, and isn't reported.
6. **A damaged preset can load with no warning.** `1000 18\n2500 18\n`, cut short by two bytes, gives 2,500 Hz a floor of 1 dB, "as written". A preset that begins with a comment, and ends its lines with a carriage return alone, loads no cuts.

The gaps that the owner has already accepted are as README.md says. I saw 14.4 dB lost to overlapping cuts with a limit of 6 dB, and 5 dB taken off a howl that was 11 Hz from an 18 dB fixed cut. Two howls an octave apart, below `loud_db`, got no cut.

### Also tried, with no bug found

- 19,000 random shifts, among howls, sound checks, freeing and saving, at five sample rates. Each agreed with README.md's rule, and every saved preset loaded back the same.
- Shifting after every block, down to blocks of one sample, and cuts that move just below half the sample rate. Neither made a burst.
- 3,000 lone howls at ten sample rates, some clipped, noisy or with a DC offset. Only three weren't fully cut. Those were below 65 Hz, grew very slowly, and had the offset.
- 1,500 bursts that were just shorter than the persistence time. None was cut.
- Presets with odd numbers, odd bytes and repeated lines, and two presets joined together.
- An audio thread with a 32 KB stack, flush-to-zero and blocks of random sizes. The output was the same, with no page faults. Hundreds of tones at once took under 4% of a core.
- README.md's two C++ samples compile.
