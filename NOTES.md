# Notes

## Open questions
There are none.

## Rules that must always hold
1. **The crew's limits hold,** whatever the audio, the preset, the sound check or the shift. There are never more cuts than they allow, and no cut is deeper than they allow. A protected frequency is never chosen, and a cut's whole width stays clear of a protected band.
2. **A peak that's shorter than the persistence time never earns a cut.** A preset's cuts need no howl to earn them, and a shifted cut needs none to move it.
3. **With no cuts active, samples pass through exactly.**
4. **The audio thread is safe.** No audio can crash the mixer, or make that thread wait for memory. Nor can starting or ending a sound check, freeing a cut, shifting or asking for the waiting howl.
5. **A howl gets cut, and singing, whistles and drums are spared as far as they can be told from one.** No loud, steady howl is spared forever, and that outranks sparing the music:
   - By *the 6 s rule*, a peak that has held its pitch, at `loud_db` or louder, for 6 s is a howl, whatever its overtones, and whatever sounds an octave from it. If the longest whistle is longer, it has to be loud for that long instead. A beat's short dips count toward that time.
   - This holds beside other sound too: at least for two howls that are 25 Hz apart or more, for more that are each 35 Hz apart or more, and for one that's 6 dB louder than a surdo's stroke.
   - Within rules 1 and 2, such a howl gets or shares a cut, or waits, and keeps its cut while it lasts.
6. **A wild sample comes out as it went in, and changes nothing else.** That's a NaN, or a sample above 16 or below -16. Every other output sample, and the list of cuts, are just as if it had been 0.
7. **Only a shift moves a fixed cut, and a shift only moves cuts.** Until it's freed, a fixed cut keeps at least its floor. A shift never adds or removes a cut, or changes a depth or a floor.
8. **Saving, then loading with the same settings and bands, gives back the same fixed pitches and floors.**

## Other rules
README.md says what peaks, clusters and drones are.

### Any howl
- Howls are looked for from about 60 Hz up to 20 kHz, or to just below half the sample rate. Pitches are whole hertz, and depths whole decibels.
- Only time that a peak has surely lasted counts, so the earliest cut comes about 100 ms after the persistence time. A growing howl that has lasted that long is cut as soon as it reaches `threshold_db`.
- A peak below `threshold_db` is left alone even by the 6 s rule, if the crew has set `loud_db` lower still.

### Peaks
- A peak's time starts again if it's missing from one spectrum, or strays more than 6 Hz from where it began. A gap that's shorter than the 60 ms window may go unnoticed.
- A peak has grown once it has climbed 12 times, by at least half a decibel each, without falling 3 dB. After such a fall, it isn't a howl until it has held its level for 250 ms, except by the 6 s rule.
- Growth has to last the persistence time too. That time starts again at any of the 12 climbs that follows a pause of over 250 ms.
- A peak is spared as a voice if other harmonics, or any sound an octave above it, are within 25 dB of it. After 3 s on one pitch, they have to be within 12 dB, so that a distorted howl is still caught.
- A peak that's more than three octaves above a stronger one is only taken for its overtone if a harmonic within two places of the peak is no more than 12 dB weaker than the peak.

### Clusters
- Howls that are within about 60 Hz of each other are judged as a cluster, at the crests of their beats. A lone peak is judged that way too, and either verdict earns it a cut.
- A cluster's pitch may range over 11 Hz, or 24 Hz counting its dips. A dip doesn't undo its climbs, and one of up to 500 ms counts as loud toward outlasting the longest whistle.
- A cluster starts again if it stays 10 dB below its crest for longer than it took to sink there, as a whistle's echo does between blasts.
- A cluster is spared if it sinks for longer than it rises, as a bell does, if it seems part of a voice, or if another cluster is over 8 dB louder, and not over three octaves below it.
- Once a cluster has been loud for the 6 s rule's time, neither a voice nor a louder cluster spares it. A dip below `loud_db` starts that time again, unless it lasts 500 ms or less and the cluster is beating. It's beating if it has been more than 1 dB below its crest for over a third of its loud time.

### Drones
- Drones are followed from 50 Hz up, and down to 50 dB below the loudest. A drone's pitch has to keep within 4 Hz of its average, and within a span of 12 Hz. It's loud to within a quarter of a decibel.
- A drone that has overtones 85% of the time starts again at any dip below `loud_db`. Any other stays loud through a dip of up to 500 ms, unless that's more than 9 dB below its average.
- A drone is spared if it's mostly sinking, as a drum is, or if it rests for less than a quarter of the time. It's at rest once it has kept within 1 dB and 1 Hz for 100 ms.
- A drone of 200 Hz or less, without overtones, may have a surdo on it. So it needn't rest, its dips may last 1 s, and while it isn't at rest, it's loud to within 2 dB.

### Cuts
- A cut is a thirtieth of its pitch wide, and at least 20 Hz. It starts at 6 dB, and each change of its depth glides over 10 ms.
- Two howls that are about 20 Hz or more apart get a cut each, unless they're close enough to share. Those under 20 Hz apart share a cut between them, and so do three or more, after 1 s. After the 6 s rule's time, each loud one that can be told apart gets its own, unless it's close enough to share.
- A cut that a howl shares moves onto that howl, unless it's fixed, or another cut is in the way. If two howls are heard there in the same hop, and one is 3 dB louder, it moves onto that one.
- If the howls of one hop need more cuts than there's room for, those within 0.4 dB of the loudest count as equally loud. A howl that already has a cut keeps it, however faint it is.
- An idle cut can be given up for another howl even during its hold.
- A cut is listed at 0 dB for its last 10 ms, while it fades out. If its howl is back after that, it's placed afresh.
- A waiting howl is reported for its whole second, even if it has got a cut since. A howl also waits if the crew allows no cuts.

### Sound checks, shifts and presets
- A sound check also holds a fixed cut's extra depth, and its end raises the floor to that depth.
- A shifted cut may pass over a protected band or another cut, and may land where another fixed cut has just left. Even a cut that's fading out can hold it back.
- If two fixed cuts would only be close enough to share once both had shifted, the one in front moves, and the other stays. The one in front is the higher for a shift up, and the lower for a shift down.
- A preset's numbers may have leading zeros, and can be up to 2^63 - 1. Only spaces and tabs are blank, and a `#` after the numbers makes a bad line.
- A preset's comments may hold any bytes. A UTF-8 byte order mark at its start is ignored, and so is a carriage return at its very end.
