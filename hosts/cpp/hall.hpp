// A simulated hall, in which the loudspeaker's sound comes back to the microphone.
#pragma once

#include <algorithm>
#include <cmath>
#include <complex>
#include <numbers>
#include <random>
#include <span>
#include <vector>

using Sound = std::vector<float>;

constexpr int rate = 48000;
constexpr double tau = 2 * std::numbers::pi;

inline double amplitude(double db) { return std::pow(10, db / 20); }

// Returns the level of a sine wave that has the same power as the samples.
inline double level_db(std::span<const float> samples) {
  double energy = 0;
  for (float sample : samples) energy += sample * sample;
  return 10 * std::log10(2 * energy / samples.size());
}

// The standard distributions differ between compilers, and the tests need the same numbers on all.
struct Dice {
  std::mt19937 engine;

  explicit Dice(unsigned seed) : engine(seed) {}
  double between(double low, double high) { return low + (high - low) * engine() / 0x1p32; }
};

class Hall {
 public:
  // `excess_db` is how far the mixer's gain is above the point where this hall begins to howl.
  Hall(unsigned seed, double excess_db) {
    Dice dice(seed);
    double direct = dice.between(0.008, 0.025);
    echoes_.push_back({size_t(direct * rate), 1});
    for (int i = 0; i < 60; i++) {
      double later = dice.between(0.001, 0.15);
      double gain = dice.between(-0.7, 0.7) * std::exp(-later / 0.05);
      echoes_.push_back({size_t((direct + later) * rate), gain});
    }
    set_gain(excess_db);
  }

  // Returns a room whose howls are evenly spaced, since it has just one echo.
  static Hall with_one_echo(double seconds, double excess_db) {
    Hall room;
    room.echoes_.push_back({size_t(seconds * rate), 1});
    room.set_gain(excess_db);
    return room;
  }

  // Returns this hall once its air has warmed, so that its echoes come sooner, and its howls are
  // higher by some thousandths of their pitch.
  Hall warmed(int thousandths) const {
    Hall hall = *this;
    for (Echo& echo : hall.echoes_) {
      echo.delay = std::lround(echo.delay * 1000.0 / (1000 + thousandths));
    }
    return hall;
  }

  // Performs a sound at the microphone, and returns what the loudspeaker played. `mixer` is given
  // each block on its way from one to the other.
  Sound perform(Sound sound, auto mixer) const {
    Sound air(sound.size());
    double without_treble = 0, bass = 0;
    for (size_t start = 0; start < sound.size(); start += block_size) {
      size_t end = std::min(start + block_size, sound.size());
      for (const Echo& echo : echoes_) {
        for (size_t at = std::max(start, echo.delay); at < end; at++) {
          sound[at] += echo.gain * air[at - echo.delay];
        }
      }

      mixer(std::span(sound).subspan(start, end - start));

      for (size_t at = start; at < end; at++) {
        sound[at] = std::clamp(sound[at], -1.0f, 1.0f);  // The amplifier clips.
        without_treble += treble_corner * (sound[at] - without_treble);
        bass += bass_corner * (without_treble - bass);
        air[at] = without_treble - bass;
      }
    }
    return sound;
  }

 private:
  struct Echo {
    size_t delay;
    double gain;
  };

  // A block has to be shorter than the quickest echo.
  static constexpr size_t block_size = 128;

  // The loudspeaker's range is from about 150 Hz to 4 kHz.
  static constexpr double bass_corner = 0.02, treble_corner = 0.4;

  Hall() = default;

  void set_gain(double excess_db) {
    double strongest = 0;
    for (int hz = 50; hz < 10000; hz++) strongest = std::max(strongest, gain_at(hz));
    for (Echo& echo : echoes_) echo.gain *= amplitude(excess_db) / strongest;
  }

  double gain_at(double hz) const {
    auto delayed = [&](double samples) { return std::polar(1.0, -tau * hz * samples / rate); };
    auto low_pass = [&](double corner) { return corner / (1.0 - (1 - corner) * delayed(1)); };
    std::complex<double> room = 0;
    for (const Echo& echo : echoes_) room += echo.gain * delayed(echo.delay);
    return std::abs(room * low_pass(treble_corner) * (1.0 - low_pass(bass_corner)));
  }

  std::vector<Echo> echoes_;
};
