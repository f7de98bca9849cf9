# Notes

## Open questions
- **Are a few more wrong cuts worth rule 8's reach?** Loud music that keeps to one pitch for 6 s can sound just like a howl beside other sound, as two low drums do if they take turns on every sixteenth. There, rule 8 is kept over sparing the music. README.md says how often that happened.

## Rules that must always hold
1. There are never more cuts than the crew allows.
2. No cut is ever deeper than the crew allows. The limit is for each cut. Close howls each need their full cut, so overlapping losses may add up.
3. A protected frequency is never chosen for a cut. A cut's whole width stays clear of a protected band.
4. A peak that's shorter than the persistence time never earns a cut. A preset's cuts need no howl to earn them, and a shifted cut needs none to move it.
5. With no cuts active, samples pass through exactly.
6. No audio can crash the mixer, or make its audio thread wait for memory.
7. A howl gets cut, and singing, whistles and drums are spared as far as they can be told from one.
8. No loud, steady howl is spared forever for sounding like a voice, or for the sound beside it. A peak that has held its pitch, at `loud_db` or louder, for 6 s is a howl, whatever its overtones, and whatever sounds an octave from it. If the longest whistle is longer, it has to be loud for that long instead. A beat's short dips count toward that time. This holds beside other sound too: at least for two howls that are 25 Hz apart or more, for more that are each 35 Hz apart or more, and for one that's 6 dB louder than a surdo's stroke. Such a howl gets or shares a cut, or waits, and keeps its cut while it lasts. Rules 1 to 4 bind its cut too.
9. A wild sample, which is a NaN, or above 16 or below -16, comes out as it went in, and changes nothing else. Every other output sample, and the list of cuts, are just as if it had been 0.
10. Audio alone never moves a fixed cut. Until it's freed, it keeps at least its floor, and only a shift changes its pitch.
11. No preset, sound check or shift gets around rules 1 to 3.
12. Saving, then loading with the same settings and bands, gives back the same fixed pitches and floors.
13. Starting or ending a sound check, freeing a cut, shifting and asking for the waiting howl are safe on the audio thread.
14. A shift never adds or removes a cut, or changes a depth or a floor.

## Other rules
- Howls are looked for from about 60 Hz up to 20 kHz, or to just below half the sample rate. Pitches are whole hertz, and depths whole decibels.
- A peak's time starts again if it's missing from one spectrum, or strays more than 6 Hz from where it began. A gap that's shorter than the 60 ms window may go unnoticed.
- Only time that a peak has surely lasted counts, so the earliest cut comes about 100 ms after the persistence time.
- Time below `threshold_db` counts toward persistence, so a growing howl is cut as soon as it reaches the threshold.
- A peak has grown once it has climbed 12 times, by at least half a decibel each, without falling 3 dB. After such a fall, it isn't a howl until it has held its level for 250 ms, except by rule 8.
- Growth has to last the persistence time too. That time starts again at any of the 12 climbs that follows a pause of over 250 ms.
- A loud, steady tone that nobody saw grow is cut once it outlasts the longest whistle. It has to be loud for the whole of that time. For a cluster, dips of up to 500 ms count as loud.
- A howl that levels off below `loud_db` is cut only if it was seen to grow.
- A peak is spared as a voice if other harmonics, or any sound an octave above it, are within 25 dB of it. After 3 s on one pitch, they have to be within 12 dB, so that a distorted howl is still caught.
- Sound that's more than three octaves below a lone howl doesn't spare or delay it. A peak that high is only taken for a stronger one's overtone if a harmonic within two places of it is no more than 12 dB weaker than it.
- Howls that are within about 60 Hz of each other beat, so they're judged together, as a cluster, at the crests of their beats. A lone peak is judged that way too, and either verdict earns it a cut. Howls that beat are worth the few wrong cuts that this brings.
- A cluster's pitch may range over 11 Hz, or 24 Hz counting its dips, and a dip doesn't undo its climbs. It's spared if it sinks for longer than it rises, as a bell does, if it seems part of a voice, or if another cluster is over 8 dB louder, and not over three octaves below it.
- Once a cluster has been loud for rule 8's time, neither a voice nor a louder cluster spares it. A dip below `loud_db` starts that time again, unless it lasts 500 ms or less and the cluster is beating. It's beating if it has been more than 1 dB below its crest for over a third of its loud time.
- For rule 8, loud tones are also followed in a 170 ms spectrum, as drones, from 50 Hz up and down to 50 dB below the loudest. That verdict comes about 300 ms after the 6 s. A drone's pitch has to keep within 4 Hz of its average, and within a span of 12 Hz. It's loud to within a quarter of a decibel.
- A drone that has overtones 85% of the time starts again at any dip below `loud_db`. Any other stays loud through a dip of up to 500 ms, unless that's more than 9 dB below its average.
- A drone is spared if it's mostly sinking, as a drum is, or if it rests for less than a quarter of the time. It's at rest once it has kept within 1 dB and 1 Hz for 100 ms.
- A drone of 200 Hz or less, without overtones, may have a surdo on it. So it needn't rest, its dips may last 1 s, and while it isn't at rest, it's loud to within 2 dB.
- A peak below `threshold_db` is left alone even by rule 8, if the crew has set `loud_db` lower still.
- A cluster starts again if it stays 10 dB below its crest for longer than it took to sink there, as a whistle's echo does between blasts.
- Two howls that are about 20 Hz or more apart get a cut each, unless they're within a third of a cut's width. Those under 20 Hz apart share a cut between them, and so do three or more, after 1 s. After rule 8's time, each loud one that can be told apart gets its own, unless it's close enough to share.
- A cut is never widened, so one of two howls that share it may lose only a few decibels.
- A cut is a thirtieth of its pitch wide, and at least 20 Hz. It starts at 6 dB, and deepens by 3 dB every 200 ms while its howl lasts. Each change of depth glides over 10 ms.
- A howl within a third of a cut's width gets no cut of its own. The nearest such cut deepens instead, and moves onto the howl unless it's fixed, or another cut is in the way. If two howls are heard there in the same hop, and one is 3 dB louder, it moves onto that one.
- When all the cuts are in use, a new howl takes the live one that has been idle longest, even during its hold, if it has been idle for 2 s and no sound check is on. Otherwise the howl waits.
- If the howls of one hop need more cuts than there's room for, the loudest go first, and of those within 0.4 dB of the loudest, the lowest. A howl that already has a cut keeps it, however faint it is.
- A freed cut's idle time starts afresh, so a waiting howl takes it 2 s later, and no sooner.
- A waiting howl is reported for its whole second, even if it has got a cut since. A howl also waits if the crew allows no cuts. One that takes another's cut isn't waiting. Nor is one that shares a fixed cut, however little that cut takes off it.
- A cut is listed at 0 dB for its last 10 ms, while it fades out. If its howl is back after that, it's placed afresh.
- A sound check also holds a fixed cut's extra depth, and its end raises the floor to that depth. A cut that's freed during a sound check is fixed again at its end.
- A shifted cut may pass over a protected band or another cut, and may land where another fixed cut has just left. It's held back by any cut that it would end up close enough to share, even one that's fading out.
- If two fixed cuts would only be that close once both had shifted, the one in front moves, and the other stays. The one in front is the higher for a shift up, and the lower for a shift down.
- A shifted cut's filter takes its new pitch from the very next sample, and any glide of its depth carries on.
- A preset's numbers may have leading zeros, and can be up to 2^63 - 1. Only spaces and tabs are blank, and a `#` after the numbers makes a bad line.
- A preset's comments may hold any bytes. A UTF-8 byte order mark at its start is ignored, and so is a carriage return at its very end.
