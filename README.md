# Rehearsal Feedback Catcher

A library for a C++ mixer that detects loudspeaker howl in a live microphone stream and places narrow cuts on it, while trying to spare sung notes, whistles and drums.

Every 10 ms it examines the spectrum of the last 60 ms, looking for narrow peaks that hold their pitch and grow, without the overtones of a voice. Each gets a cut, which deepens while the howl lasts, and is slowly released once it's idle. The audio isn't delayed.

## Using it

Build the library, and then the demo, which rehearses in a simulated hall with and without a catcher:

    stet release howl.stet --lib c -o dist/c
    c++ -std=c++20 -O2 -Idist/c hosts/cpp/demo.cpp dist/c/libhowl.a -pthread -o dist/demo
    dist/demo

Build your mixer the same way, with [catcher.hpp](hosts/cpp/catcher.hpp) on its include path:

```cpp
#include "catcher.hpp"

void show_cut(int64_t hz, int64_t depth_db);  // Your own display.

// Make one for each microphone, before the audio starts. Bad settings throw.
howl::Catcher make_catcher() {
  howl::Settings settings = howl::default_settings(48000);
  settings.max_cuts = 8;
  const howl::Band protected_bands[] = {{.low_hz = 2400, .high_hz = 2800}};
  return howl::Catcher(settings, protected_bands);
}

// A block is one channel's samples, of any length, with full scale at 1.0.
void on_audio(howl::Catcher& catcher, std::span<float> block) {
  catcher.process(block);
  for (const howl::Cut& cut : catcher.cuts()) show_cut(cut.hz, cut.depth_db);
}
```

Use a catcher from one thread at a time, and copy its list of cuts if another thread shows them. To change the settings, make a new one. At 48 kHz, a catcher took under 1% of one core.

| Setting | Default | Meaning |
|-|-|-|
| `sample_rate` | | From 8,000 to 768,000 Hz |
| `max_cuts` | 12 | The most cuts at once, from 0 to 1,000 |
| `max_depth_db` | 18 | The deepest that each cut may be, from 1 up |
| `persistence_ms` | 200 | A shorter peak never earns a cut |
| `threshold_db` | -50 | A quieter peak is left alone. A full-scale sine wave is 0 dB |
| `loud_db` | -20 | A steady peak this loud needn't be seen to grow… |
| `longest_whistle_ms` | 1,500 | …if it lasts longer than this |
| `hold_ms` | 10,000 | How long an idle cut keeps its depth |
| `release_ms_per_db` | 1,000 | How long it then takes to give back each decibel |

## What's proved

- The list of cuts is never longer than the crew allows, and no cut in it is deeper than they allow.
- No cut is in a protected band, or within 10 Hz of one. No two cuts are within 6 Hz of each other.
- A cut is only placed, moved or deepened for a peak that has been in every spectrum for the persistence time, plus the length of a window.
- While there are no cuts, samples pass through unchanged.
- No audio or settings can cause a panic. Processing always finishes, and never allocates or frees memory.

## What's only tested

- That the spectra are taken on time and their peaks match the audio, and so that a short *sound* earns no cut.
- That the filters have the pitch, width and depth that the list says, and make no clicks.
- That even a NaN's bits pass through, and that the size of the blocks makes no difference.
- That howls are caught, that cuts are deepened and released on time, and that music is spared.
- The C++ class.

All the test sounds are synthetic, so try the defaults at a sound check. Telling howl from music is a judgment, and a very steady, swelling note under loud drums can earn a cut. The simulated halls needed up to 4 cuts at 2 dB above the gain where they began to howl, up to 12 at 4 dB, and up to 30 at 6 dB, where settling could take several seconds.
