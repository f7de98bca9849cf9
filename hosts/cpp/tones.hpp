// Steady tones and growing howls, for the test programs to play.
#pragma once

#include "hall.hpp"

struct Tone {
  double hz, db;
};

// Adds howls that start at -45 dB, and grow by 80 dB a second up to their levels.
inline Sound with_howls(Sound sound, const std::vector<Tone>& howls, int start_second = 0) {
  const std::span<float> rest = std::span(sound).subspan(start_second * rate);
  for (auto [hz, db] : howls) {
    for (size_t at = 0; at < rest.size(); at++) {
      const double time = double(at) / rate;
      rest[at] += amplitude(std::min(80 * time - 45, db)) * std::sin(tau * hz * time);
    }
  }
  return sound;
}

inline Sound steady(const std::vector<Tone>& tones, double seconds) {
  Sound sound(seconds * rate);
  for (auto [hz, db] : tones) {
    for (size_t at = 0; at < sound.size(); at++) {
      sound[at] += amplitude(db) * std::sin(tau * hz * at / rate);
    }
  }
  return sound;
}
