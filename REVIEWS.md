# Reviews

Bugs 1 to 4 below have been fixed, and a freed cut now goes to the loudest howl. The owner settled the other questions with no change.

## 2027-01-08, after shifting was added (7413f2b)

I called the released library from C++, at 48 kHz with the default settings unless I say otherwise. A howl here is a sine wave that starts at -45 dB, and grows by 80 dB a second up to the level given. All the sound was synthetic.

### Bugs

**1. Three or more loud howls that are 35 to 55 Hz apart get no cut at all.**
- Input: howls at 1,000, 1,045 and 1,090 Hz, each at -12 dB, together for 60 s, with no other sound.
- Right answer: cuts, within about 6 s at the latest. Each howl grows, holds its pitch and is loud (NOTES.md, rules 7 and 8). README.md only excuses three that are within 60 Hz, and these span 90 Hz. The first two alone are cut in 0.3 s, and so are three that are 70 Hz apart.
- What it did: it never listed a cut or a waiting howl, and the output was the input. Of 200 random threes, from 200 Hz to 5 kHz, with gaps of 35 to 55 Hz and levels of -15 to -10 dB, 126 got no cut in 10 s.
- Real feedback does this, since one strong echo spaces its howls evenly. I gave hall.hpp's loudspeaker a single echo of 25 ms, at 0.5 dB over the howl point, in a quiet room. It was near full power for 114 s of 120. The first cut came at 63 s, none was left at the end, and no howl was ever reported as waiting.

**2. A loud howl is never cut while a louder one lasts, 22 to 70 Hz away.**
- Input: howls at 1,000 Hz and -6 dB, and at 1,025 Hz and -12 dB, for 60 s. Or 1,000 Hz at -3 dB with 1,040 Hz at -17 dB. Or 404 Hz at -2 dB with 474 Hz at -16 dB.
- Right answer: a cut on each. NOTES.md says so of howls that are about 20 Hz or more apart, and these are too far apart to share. Each is also loud and steady for over 6 s (rule 8).
- What it did: at 60 s, only the louder had a cut. The other lost 1.8, 0.7 and 0.1 dB, and was never reported as waiting.
- In a hall, the louder howl's cut may end this, but not if that howl is protected. With the second input and 1,000 Hz protected, 1,040 Hz got a 6 dB cut that never deepened, and was gone by 18 s. It then howled uncut to the end. By itself, with the same band, it's cut by 18 dB.

### For the owner to decide

1. **A live cut holds back the fixed cut that's meant for it** (an open question in NOTES.md). Load `1000 18`, play 1.5 s of howl at 1,020 Hz, and shift by 20. The answer is 0, and a minute later the only cut is at 1,000 Hz. The ticket would have moved it. This is the usual case if the crew shifts because they heard a howl. I warmed 12 simulated halls by 2%, with room for 24 cuts, and shifted 10 s later. In 8, a fixed cut stayed behind, and in 2 of those, none moved.
2. **A protected band or another fixed cut holds one back too** (the other open question). With `310 18` and `317 18`, a shift of -50 leaves 295 and 317 Hz. The crew is told how many moved, but not which.
3. **Small shifts put the cuts out of step,** by the ticket's own rounding. Twenty shifts of 1 take 300, 600 and 3,000 Hz to 300, 620 and 3,060 Hz. One shift of 20 would give 306, 612 and 3,060 Hz.
4. **A freed cut may not go to the howl that was reported.** With `max_cuts` at 1, load `5000 18`, and play 700 Hz at -30 dB with 3,130 Hz at -6 dB. The waiting howl is 3,130 Hz. Free the cut, and 700 Hz takes it. The loud howl was still waiting 57 s later.
5. **A howl beside a protected band doesn't deepen a cut that's already there.** With 2,400 to 2,800 Hz protected and `2850 6` loaded, a howl at 2,845 Hz leaves that cut at 6 dB, and isn't reported.
6. **A damaged preset can load with no warning.** `1000 18\n2500 18\n`, cut short by two bytes, gives 2,500 Hz a floor of 1 dB, "as written". A preset that begins with a comment, and ends its lines with a carriage return alone, loads no cuts.

The gaps that the owner has already accepted are as README.md says. I saw 14.4 dB lost to overlapping cuts with a limit of 6 dB, and 5 dB taken off a howl that was 11 Hz from an 18 dB fixed cut. Two howls an octave apart, below `loud_db`, got no cut.

### Also tried, with no bug found

- 19,000 random shifts, among howls, sound checks, freeing and saving, at five sample rates. Each agreed with README.md's rule, and every saved preset loaded back the same.
- Shifting after every block, down to blocks of one sample, and cuts that move just below half the sample rate. Neither made a burst.
- 3,000 lone howls at ten sample rates, some clipped, noisy or with a DC offset. Only three weren't fully cut. Those were below 65 Hz, grew very slowly, and had the offset.
- 1,500 bursts that were just shorter than the persistence time. None was cut.
- Presets with odd numbers, odd bytes and repeated lines, and two presets joined together.
- An audio thread with a 32 KB stack, flush-to-zero and blocks of random sizes. The output was the same, with no page faults. Hundreds of tones at once took under 4% of a core.
- README.md's two C++ samples compile.

## 2027-01-08, a second look at the same code (83c3462)

I looked where the review above didn't: howls among other sound, other settings, long rehearsals in simulated halls, and hosting from C++. The method, and what a howl is, are as above. Its two bugs are still open, and I didn't try them again.

### Bugs

**3. A louder bass note or hum keeps an unrelated howl from being cut, even octaves above it.**
- Input: a steady 100 Hz at -22 dB, with no overtones. After 1 s, add a howl at 3,150 Hz and -25 dB, and play both to 60 s.
- Right answer: a cut at 3,150 Hz (NOTES.md, rule 7). The howl grows by 20 dB in plain sight, has no overtones, and is halfway between two multiples of 100 Hz. Alone, it's cut in 0.3 s, and with the low tone at -26 dB, in 0.35 s. README.md excuses a howl whose growth is hidden by music, but there's no other sound within 3 kHz of this one.
- What it did: it never listed a cut or a waiting howl, and the output was the input.
- It isn't a rare pitch. Of 60 random howls from 1.5 to 8 kHz, growing from -70 dB by 40 dB a second, all 60 got no cut with the low tone at 100 or 120 Hz, 58 at 150 Hz, and 41 at 250 Hz. Under a bass line at -16 dB, with two notes a second from 82 to 123 Hz, none of 40 got a cut in 30 s. The low tone may also be another howl, cut or protected.
- A loud howl is only late: -12 dB under 100 Hz at -10 dB took 6.4 s. One that goes on growing is cut once it passes the low tone. In six quiet halls with a 100 Hz hum at -30 dB, howls reached -33 to -21 dB, and without the hum, -50 dB.

**4. A loud, low howl is never cut while the surdos play.**
- Input: school.hpp's `School(4, 60).drum()`, which is at -18 dB, with surdos at 70 and 105 Hz. After 1 s, add a howl at 140 Hz and -6 dB, to the end.
- Right answer: a cut within about 6 s (rule 8). The howl is steady, and 14 dB over `loud_db`. README.md excuses one that's "little louder than the music", but this is 12 dB louder than all the drums together, and 8 dB over a surdo's stroke. Without the drums, it's cut in 0.3 s even at -8 dB.
- What it did: it never listed a cut or a waiting howl, and the output was the input. At 145 Hz, it got a 6 dB cut that never deepened, and was gone by 17 s, while the howl went on.
- At -8 dB, each howl that I tried from 135 to 155 Hz ended up with no cut. At -14 dB, so did each from 65 to 155 Hz. At -4 dB, all from 120 to 175 Hz were cut, so it's worst in a mixer whose howls level off well below full scale.

### For the owner to decide

1. **Should the crew be told when cuts keep being given up?** A cut that works is idle, so with too few, the howls take each other's cuts, and none counts as waiting. `Hall(16, 5)` with `School(16, 120)`'s singing, whistles and drums was near full power for 18 s of 120. About 250 cuts were given up, and no howl was ever reported. With `max_cuts` at 24, it was under 3 s. A sound check does report the shortage.
2. **Should a loud howl that wavers be cut?** NOTES.md limits how far a pitch may stray, but README.md says that howls are caught "even if they waver". One at 3,000 Hz and -6 dB that swings 6 Hz each way, three times a second, got no cut in 20 s. At 8 Hz each way, once a second, its cut was released while it went on. A swaying microphone didn't bring this about in simulated halls.
3. **Should a howl's cut outlast dropouts?** With 128 samples dropped once a second, a howl at 1,310 Hz and -6 dB had no cut after 70 s. With a drop every 2 s, it had its full cut.
4. **Should README.md give the worst block's time?** It gives the average load, but nearly all the work falls in the block that ends a hop. Sixteen catchers that started together took 8% of a core, yet overran a 32-sample block in 538 of 2,000 hops. With 64 samples, they never did.
5. **Some halls need more cuts than README.md's last line says.** With music, `Hall(15, …)` used 11 at 2 dB over the howl point, 31 at 4 dB and 53 at 6 dB, against its 4, 12 and 30.

### Also tried, with no bug found

- 1,500 lone howls, with every setting drawn at random, including times of 0. Each ended at full depth, and never had a second cut.
- 2,800 pairs of close howls, from 60 Hz to 20 kHz, with persistence times of up to 4 s. Each pair got at least one cut.
- 1,200 rhythms of blasts that were shorter than the persistence time, which was from 20 to 1,500 ms, at five sample rates. None was cut.
- 1,920 parts for a lone surdo, repique, tamborim or agogô, up to -6 dB, with and without a crescendo. None was cut.
- Sound checks in 16 halls at 5 dB over the howl point, with room for 60 cuts, and then 40 s of music. None was near full power for as much as 2 s.
- A microphone that sways by up to 10 cm, in dry and echoing halls. It made little difference.
- 24 hours of audio through one cut. Its depth and the memory stayed the same.
- Catchers on four threads at once, catchers that are made, used and dropped on different threads, thousands of refused presets, and the library inside a shared object. Nothing leaked or crashed, and the threads' outputs matched.
