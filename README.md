# Rehearsal Feedback Catcher

At a samba school's rehearsal, the singers' microphones have to be loud enough to compete with the drums, and they often howl. This library lets a C++ mixer stop that. The mixer pushes each microphone's samples through a *catcher*, which listens for howls, and turns down just their pitches with narrow *cuts*. It tries to spare sung notes, whistles and drums, and it doesn't delay the audio.

A cut deepens while its howl lasts, and is slowly released once it's *idle*, which means that its howl has stopped. The cuts from a sound check are kept, and can be shifted as the hall warms up, or saved for next week.

If you're on the crew, read [What it catches, and what it gets wrong](#what-it-catches-and-what-it-gets-wrong) before you rely on it, and then [The crew's routine](#the-crews-routine).

## A first example

This program plays a howl into a catcher, and prints the cuts. Save it as example.cpp in this folder.

```cpp
#include <algorithm>
#include <cmath>
#include <iostream>
#include <numbers>

#include "catcher.hpp"

int main() {
  // Make one catcher for each microphone, before the audio starts. Bad settings throw.
  howl::Settings settings = howl::default_settings(48000);
  settings.max_cuts = 8;
  const howl::Band protected_bands[] = {{.low_hz = 2400, .high_hz = 2800}};
  howl::Catcher catcher(settings, protected_bands);

  for (int ms = 0; ms < 1200; ms += 200) {
    // This stands in for a microphone: a howl at 1,000 Hz that grows from -45 dB to -6 dB.
    float block[9600];
    for (int at = 0; at < 9600; at++) {
      const double time = ms / 1000.0 + at / 48000.0, db = std::min(80 * time - 45, -6.0);
      block[at] = std::pow(10, db / 20) * std::sin(2 * std::numbers::pi * 1000 * time);
    }

    catcher.process(block);  // The block is now ready for the loudspeaker.

    std::cout << "after " << ms + 200 << " ms:";
    if (catcher.cuts().empty()) std::cout << " no cuts";
    for (const howl::Cut& cut : catcher.cuts()) {
      std::cout << " " << cut.hz << " Hz is cut by " << cut.depth_db << " dB";
    }
    std::cout << "\n";
  }
}
```

Build the library and the program, and run it:

```sh
stet release howl.stet --lib c -o dist/c
c++ -std=c++20 -O2 -Idist/c -Ihosts/cpp example.cpp dist/c/libhowl.a -pthread -o dist/example
dist/example
```

The program prints this:

```text
after 200 ms: no cuts
after 400 ms: 1000 Hz is cut by 6 dB
after 600 ms: 1000 Hz is cut by 9 dB
after 800 ms: 1000 Hz is cut by 12 dB
after 1000 ms: 1000 Hz is cut by 15 dB
after 1200 ms: 1000 Hz is cut by 18 dB
```

This howl goes on however deeply it's cut, while one in a hall stops once its cut is deep enough. To see that, build [hosts/cpp/demo.cpp](hosts/cpp/demo.cpp) in the same way. It rehearses in a simulated hall, with and without a catcher.

## Settings

The crew sets these when a catcher is made. They can also give it *protected bands*, which are ranges of pitch where no cut may go.

| Setting | Default | Meaning |
|-|-|-|
| `sample_rate` | | From 8,000 to 768,000 Hz |
| `max_cuts` | 12 | The most cuts at once, from 0 to 1,000 |
| `max_depth_db` | 18 | The deepest that each cut may be, from 1 up |
| `persistence_ms` | 200 | A shorter peak never earns a cut |
| `threshold_db` | -50 | A quieter peak is left alone. A full-scale sine wave is 0 dB |
| `loud_db` | -20 | A steady peak this loud needn't be seen to grow… |
| `longest_whistle_ms` | 1,500 | …if it stays that loud for longer than this |
| `hold_ms` | 10,000 | How long an idle cut keeps its depth |
| `release_ms_per_db` | 1,000 | How long it then takes to give back each decibel |

## What it catches, and what it gets wrong

Nothing proves that a howl is recognized, or that music is spared. This section comes from tests, and all their sounds are synthetic, so try the defaults at a sound check. **Set `loud_db` below the level that a full howl reaches at this input,** or one that grew unseen will never be cut.

### Howls that are caught

Most howls, from 60 Hz to 20 kHz, are cut about 100 ms after the persistence time, or else once they reach `threshold_db`. Those are the ones that are seen to grow, hold their pitch and have no overtones like a voice's. Sound that's more than three octaves below a lone howl doesn't, by itself, spare or delay it.

A howl that's very near a cut *shares* it, and gets none of its own. That's within a ninetieth of the pitch, or within 6 Hz if that's more. A howl that finds no room for a cut, and no idle one to take, is reported as *waiting*.

A howl that holds its pitch for 6 s, at `loud_db` or louder, gets or shares a cut or is reported as waiting, unless it's protected. It then keeps its cut while it lasts. Beside other sound, the cut can take 6.3 s, and this is tested within these limits:

- two howls that are 25 Hz apart or more,
- more than two, each 35 Hz or more from the next, and
- a howl that's 6 dB louder than a surdo's stroke, even on the surdo's own pitch.

Beyond these limits, telling howl from music is a guess, and it errs both ways.

### Howls that can be missed

A howl that's missed gets no cut, and isn't reported as waiting.

- A howl that levels off below `loud_db` is cut only if it was seen to grow. Music can hide that, or make it forgotten, so such a howl may get no cut, or have its cut released.
- A howl that has strong overtones, or another an octave away, may be missed until it has been loud for 6 s. So may howls that are close enough in pitch to beat, if another tone is over 8 dB louder, and so may any of the three kinds that are listed above. A beat that's barely loud, or slower than about one a second, may never count as loud for that long.
- A howl that wavers by 6 Hz each way, or has a dropout every second, can be missed, however loud it is. Right beside other howls, wavering by over 2 Hz can be enough.
- A howl can be missed, or lose its cut, if music on its pitch is nearly as loud, or if three or more howls are under 35 Hz apart. So can one that's 40 dB or more below a howl right beside it, which takes a low `loud_db`.
- A room with one strong echo has dozens of evenly spaced howls, and each cut lets another grow, which takes 6 s more to catch. With room for 60 cuts, one had its first by about 9 s, but was still near full power for 54 to 92 s of 120. Turn the gain down there.

### Music that can be cut

- **A loud note that's held for 6 s is cut.** Any peak that holds its pitch for that long, at `loud_db` or louder, is taken for a howl, so each loud harmonic of a keyboard's note or a buzz gets a cut. If `longest_whistle_ms` is over 6 s, that's the limit instead. A deep tremolo may be taken for a beat, whose dips don't start the time again.
- A loud, steady tone is cut once it outlasts the longest whistle, even if nobody saw it grow.
- A very steady note or whistle can earn a cut if it swells. So can a run of short blasts on one pitch, if the gaps are under about 50 ms or a strong echo or tone fills them. In simulated halls, 9 of 360 whistled rhythms were cut.
- Loud music that keeps to one pitch for 6 s can be taken for a steady howl beside other sound. That cut 11 of 3,600 synthetic parts that would otherwise have been spared, such as two low drums taking turns on every sixteenth, whistle blasts with gaps of 20 ms, and notes within a quarter of a decibel of `loud_db`.
- Steady voices in unison, or a long whistle that wavers by 5 Hz or less, can be taken for howls that beat.
- Time below `threshold_db` counts toward persistence. So a 20 ms blip can earn a cut, if it lands on a fainter tone that has already grown.

### Cuts that take off more or less than you'd expect

- The depth limit is for each cut, so overlapping losses add up. With a limit of 6 dB, five cuts that were 36 Hz apart took 14.5 dB off one pitch.
- A cut is never widened, so one of two howls that share it may lose only a few decibels. At 601 and 619 Hz, that was 2 dB.
- Among three close howls, a cut can sit a little off its howl. In one of 200 such groups, a howl at 828 Hz had its cut at 819 Hz after 10 s, and lost only 5.5 dB.
- A fixed cut, which is one that's kept from a sound check, doesn't follow a howl that drifts, and the howl gets no cut of its own while it's close enough to share. An 18 dB cut at 1,000 Hz took 7 dB off a howl at 1,008 Hz, and 5 dB at 1,011 Hz. Such a howl isn't reported as waiting. Shift the fixed cuts, or free that one to let it move.
- A cut's whole width stays clear of a protected band. So a howl just outside one is left alone too, such as 2,840 Hz beside a band that ends at 2,800 Hz.
- A cut that's right beside a protected band takes about 3 dB off its edge, and more at the very ends of the range. At 48 kHz, a preset's cut at 1 Hz took 5.6 dB, and one at 23,999 Hz took 6.6 dB.
- A shifted cut jumps to its new pitch, so a tone at the old one comes back at once, and for a few hundredths of a second can be about 3 dB louder than it went in.

### How many cuts a hall needs

Most simulated halls needed up to 4 cuts at 2 dB above the gain where they began to howl, up to 12 at 4 dB, and up to 30 at 6 dB, where settling could take several seconds. But with music, one hall needed 31 cuts at 4 dB over its howl point, 11 at 2 dB and 53 at 6 dB.

## The crew's routine

1. **Hold a sound check.** Start one, and turn the microphone up until the hall's howls have been cut. No cut is released or given up while it's on, so keep whistles and long notes out of it.
2. **End it.** Every cut becomes *fixed*, with its present depth as its *floor*. No howl moves a fixed cut, and it's never given up. A howl can deepen it, and it's then released down to its floor. Other cuts are *live*, and both kinds count toward the limits.
3. **Save the preset,** which has the fixed cuts.
4. **Watch for a waiting howl** as you rehearse. That's one that found no room, and no cut to take, in the last second. To make room, free a fixed cut by its exact pitch. It becomes live, and the loudest howl that needs a cut can take it 2 s later. During a sound check it can't, and the cut is fixed again at the end. **With too few cuts, a hall can keep howling with none reported as waiting.** A cut that works is idle, so the howls take each other's cuts, and a howl that takes one isn't waiting. A sound check does report the shortage.
5. **Shift the fixed cuts as the hall warms up,** since its howls rise in pitch. A shift of 10 raises them by 1%, and a negative one lowers them. It answers how many changed pitch, so check that against the number of fixed cuts (see [Shifts](#shifts)). A preset that's saved afterward has the shifted pitches, so keep the first one for a cold hall.
6. **Next week, load the preset,** and read what became of each line. Another sound check adds to its cuts.

### Shifts

A shift is a whole number of thousandths, from -50 to 50, and any other number changes nothing. Each fixed cut's present pitch is multiplied by (1000 + the shift) / 1000, and rounded to the nearest hertz, with halves going up. So shifts add up, a small one may not move a low cut, and shifting back may not quite undo one: 50 and then -50 take 1,000 Hz to 998 Hz.

A shifted cut is still fixed, and keeps its depth, its floor, and its place in its hold and release. It's heard, listed, saved and freed at its new pitch at once. Live cuts don't move, even in a sound check, and the report on a loaded preset keeps the pitches as written.

A cut stays where it is, and isn't counted, if at its new pitch it would:
- not be below half the sample rate,
- reach a protected band, or
- be close enough to share another cut, live or fixed.

Such a cut doesn't catch up at the next shift, and may hold back those behind it. So shift early, before the risen howls have live cuts of their own. To put the cuts back in step, load the first preset into a new catcher, and shift it by the whole amount.

### Presets

A preset has a line for each fixed cut, with its pitch in hertz and its floor in decibels:

    1000 18
    2500 9

You can edit it by hand. The lines may be in any order, with extra spaces, tabs or Windows line ends. Blank lines are skipped, and so are those whose first visible character is `#`. Every other line has to be two whole numbers from 1 up, in digits alone, or no catcher is made.

The cuts are taken deepest first, as written, then by lower pitch, then by earlier line. Each gets the first of these outcomes that applies, whose names begin with `howl_Outcome_`.

| Outcome | Meaning |
|-|-|
| `too_high` | Left out, since its pitch isn't below half the sample rate |
| `protected` | Left out, since it would reach a protected band |
| `too_close` | Left out, since it's close enough to share a cut that's already loaded |
| `no_room` | Left out, since there are `max_cuts` already |
| `loaded_at_limit` | Loaded with `max_depth_db` as its floor, since it was deeper |
| `loaded` | Loaded as written |

**A preset that was cut short may still load,** since nothing marks its end. If `2500 18` loses its last digit, that cut is "loaded as written", with a floor of 1 dB. So check the report and the floors against what you saved.

Saving writes only the cuts that are fixed now. So keep the old file if you want its comments, or the lines that didn't fit.

## Putting it in a mixer

Build your mixer as the first example is built, with [catcher.hpp](hosts/cpp/catcher.hpp) on its include path. A block is one channel's samples, of any length, with full scale at 1.0.

Use a catcher from one thread at a time, and copy its list of cuts if another thread shows them. To change the settings, make a new one.

Samples from -16 to 16 are audio. A NaN, or a sample above 16 or below -16, is *wild*. It comes out as it went in, and otherwise counts as silence.

At 48 kHz, a catcher took about 1.2% of one core, or 10% with a cut on each of 246 howls. Nearly all the work is done once every 10 ms, so it falls in one block. **The slowest block took about 0.3 ms,** or 2 ms with those 246 howls. A block of 32 samples lasts 0.67 ms, and catchers that start together are slow together, so give many of them longer blocks or more threads. At 768 kHz, the slowest block took about 5 ms, and 624 cuts took three times as long as the audio lasts, so keep `max_cuts` low there. A shift took a few microseconds with 12 cuts, and about 1 ms with 658.

These are the calls for the crew's routine:

```cpp
#include "catcher.hpp"

void show_line(int64_t line_number, int64_t hz, std::string_view outcome);  // Your own display.
void show_fixed_cut(int64_t hz, int64_t floor_db);
void show_waiting_howl(int64_t hz);
void write_preset_file(const std::string& text);

// Before the audio starts. The first week's preset is empty. A bad one throws howl::BadPreset,
// which has the line_number.
std::unique_ptr<howl::Catcher> load(const howl::Settings& settings,
                                    std::span<const howl::Band> bands, std::string_view preset) {
  auto catcher = std::make_unique<howl::Catcher>(settings, bands, preset);
  for (const howl::PresetLine& line : catcher->preset_report()) {
    show_line(line.line_number, line.hz, howl::explain(line));
  }
  return catcher;
}

// On the audio thread, between two blocks. None of these allocates.
void on_start_button(howl::Catcher& catcher) { catcher.start_sound_check(); }
void on_end_button(howl::Catcher& catcher) { catcher.end_sound_check(); }
bool on_free_button(howl::Catcher& catcher, int64_t hz) { return catcher.free_cut(hz); }
int64_t on_warmer_button(howl::Catcher& catcher) { return catcher.shift_fixed_cuts(5); }
int64_t on_cooler_button(howl::Catcher& catcher) { return catcher.shift_fixed_cuts(-5); }

// It's hidden from the linker because the C types that it holds are.
struct [[gnu::visibility("hidden")]] Snapshot {
  howl::Cut cuts[howl_most_cuts];
  size_t count;
  std::optional<int64_t> waiting_hz;
};

void take_snapshot(const howl::Catcher& catcher, Snapshot& snapshot) {
  snapshot.count = 0;
  for (const howl::Cut& cut : catcher.cuts()) snapshot.cuts[snapshot.count++] = cut;
  snapshot.waiting_hz = catcher.waiting_howl();
}

// On any thread, once your mixer has handed it the snapshot.
void show(const Snapshot& snapshot) {
  for (const howl::Cut& cut : std::span(snapshot.cuts, snapshot.count)) {
    if (howl::is_fixed(cut)) show_fixed_cut(cut.hz, cut.floor_db);
  }
  if (snapshot.waiting_hz) show_waiting_howl(*snapshot.waiting_hz);
}

void save(const Snapshot& snapshot) {
  write_preset_file(howl::preset_of({snapshot.cuts, snapshot.count}));
}
```

## How it works

Time passes in *hops* of 10 ms. At the end of each, the catcher examines a *short spectrum*, of the last 60 ms, and a *long spectrum*, of 170 ms. Three trackers follow what it finds there, and any of them can call something a howl.

- The peak tracker follows the short spectrum's narrow *peaks*, and looks for those that hold their pitch and grow, without the overtones of a voice.
- Howls that are close in pitch beat, and make no steady peak. So the beat tracker follows each hump of the short spectrum as a whole, which is called a *cluster*.
- The drone tracker follows the loud *tones* of the long spectrum, which tells a howl from the sound beside it. A tone that holds its pitch and stays loud is a *drone*, and after 6 s it's a howl, whatever its overtones.

The *bank* then answers each howl, by placing or deepening a cut, and filters the audio. [NOTES.md](NOTES.md) has the detailed rules.

| To find | Look in |
|-|-|
| The mixer's calls | howl.stet, and hosts/cpp/catcher.hpp |
| The spectra, and the finding of peaks, clusters and tones | src/analyzer.stet, and the files that it imports |
| What counts as a howl | src/trackers.stet, and the files that it imports |
| The bank | src/cuts.stet, and its parts in src/cuts/ |
| Presets | src/preset.stet for their text, and src/loading.stet for fitting them to the settings |
| The tests of a whole catcher | test/, which has a .tests file for each kind of rule, and the scripts that run the C++ tests |
| The tests of one module | The .tests file beside it |

After a change, run `stet prove --thorough`, and then `stet test --thorough --scripts`.

## What's proved

Everything in this section is proved for every input. The next section says where the proofs stop.

**The crew's limits,** whatever the audio, the preset, the sound check or the shift:

- There are never more cuts than the crew allows, and none is listed as deeper than they allow. Their settings and bands stay as they were given.
- No cut is in a protected band, or within 10 Hz or a sixtieth of its pitch of one.
- No two cuts are within 6 Hz of each other, and every cut is above 0 Hz and below half the sample rate.

**The sound**

- If no cut is active at any time during a block, its samples pass through unchanged.
- Otherwise each hop goes through one filter for each listed cut. That filter was given the cut's pitch and depth, even just after a shift.
- A wild sample comes out as it went in, and the spectra and the filters are given 0 in its place.

**Howls and their cuts,** where a cut's times are those that its own timers show:

- Audio only places, moves or deepens a cut near a peak that has been in every short spectrum for the persistence time, plus 60 ms. The peak counts however faint it was, and may be the middle of a cluster or one of its two tones. Or it may be a tone that has been found in the long spectrum in every hop for that long. The spectra are examined once for each 10 ms of samples.
- A howl that's recognized gets or shares a cut, unless there's no room. The exception is a howl that's in a protected band, or so near that a cut on it would reach the band. That one is ignored, even if there's a cut beside it.
- If a howl shares a cut, the nearest one stops being idle. If that cut has been unchanged for 200 ms, it also deepens by 3 dB, up to the limit.
- A cut is only given up for a howl that has no room, and never during a sound check. It has to be the live cut that has been idle longest, and for at least 2 s.
- Otherwise a cut gets no shallower until its hold is over. It then gives back one decibel each time that its release time has passed, unless it's at its floor or a sound check is on.
- A howl only becomes the waiting one if it's unprotected, and found no room and no cut to take. It's forgotten after 1 s.

**Fixed cuts**

- Whatever the audio, a fixed cut keeps its pitch and its floor, and is never shallower than its floor.
- Ending a sound check makes each cut's depth its floor. Freeing makes just the fixed cut at that pitch live, and restarts its hold. Neither changes anything else in the list, and starting a sound check changes nothing in it.
- A shift never adds or removes a cut, and changes nothing in the list but the pitches of fixed cuts. A sound check stays on or off, and the preset's report stays as it was.
- Each fixed cut gets its shifted pitch, correctly rounded, unless it stays for one of the three reasons under [Shifts](#shifts). A number beyond 50 either way moves none, and the answer is how many changed pitch.

**Presets**

- A saved preset is never refused. Loading it with the same settings and bands gives back the same fixed pitches and floors, and no other cuts, even if it was saved after a shift.
- The cuts that are loaded are just those that are reported as loaded. Each has the floor that was read, or the depth limit if that's less.

**The mixer's safety**

- No audio, settings or preset can cause a panic, unless memory runs out while a catcher is made or a preset is saved.
- Processing always finishes, and never allocates or frees memory. The same goes for starting or ending a sound check, freeing a cut, shifting and asking for the waiting howl.

The proofs are about the Stet source. They rely on the C++ caller to keep the rules at the top of howl.h. None of these rules is left to a check at run time, though `Catcher`'s constructor does check the settings and the preset.

## What's only tested

**Howls and music**

- **That a howl is recognized at all is only tested,** and so is that the spectra, with their peaks, clusters and tones, match the audio.
- The tests show that howls are caught from 60 Hz to 20 kHz, even if they waver by a few hertz or beat with each other, that a loud one is caught after 6 s whatever its overtones and beside other sound, and that music is spared.
- The proof about persistence is about peaks. That a short *sound* earns no cut is only tested, including with an echo, and on the pitch of a faint, steady tone.

**The cuts**

- Each cut has two timers, for how long it has been idle and how long it has been unchanged. That they show the right times is only tested, and so is the depth that a new cut starts at.
- It's only tested that the last cuts go to the loudest howls, and of equally loud ones to the lowest, and that a shared cut is on the louder howl.
- It's only tested that the waiting howl is the latest and loudest, and that the mixer is given its pitch.
- Which of two cuts a shift moves, if only one can, is only tested.

**The sound**

- It's only tested that a filter has the pitch, width and depth that it was given, doesn't overshoot as it glides, and makes no clicks. So the limit on depth is proved of the list, and measured in the sound of a lone cut. Where cuts overlap, their losses add up, and can pass the limit.
- Putting the filtered hops together into the block that the mixer gets back is only tested. So is that the size of the blocks makes no difference, and that even a NaN's bits pass through.
- It's only tested that a shift leaves a glide alone, and makes no burst.
- It's only tested that a whole stream with wild samples gets the same cuts, and otherwise the same output, as one with zeros.

**Presets and C++**

- Reading a preset that was edited by hand is only tested. So are the order in which its cuts are taken, which outcome is named, and that the mixer is given that report.
- The C++ class is only tested, and so are saving on other threads while the audio runs, and this page's first example.
