// A simulated samba school, as a singer's microphone hears it.
#pragma once

#include "hall.hpp"

class School {
 public:
  School(unsigned seed, int seconds) : dice_(seed), seconds_(seconds), sound_(seconds * rate) {
    add(0, seconds, [&](double) { return noise() * amplitude(-60); });
  }

  const Sound& sound() const { return sound_; }

  // Sings notes of the octave above `lowest_hz`. Some swell, and half of them have no vibrato.
  School& sing(double lowest_hz) {
    for (double start = 0, length; start < seconds_; start += length) {
      length = dice_.between(0.2, 2);
      double hz = lowest_hz * std::exp2(std::floor(dice_.between(0, 13)) / 12);
      double vibrato = std::max(0.0, dice_.between(-0.03, 0.03));
      double swell_db = dice_.between(0, 15), formant_hz = dice_.between(400, 900), phase = 0;

      std::vector<double> harmonics;
      for (int number = 1; number * hz < 4000; number++) {
        double from_formant = (number * hz - formant_hz) / 120;
        harmonics.push_back((1 + 4 / (1 + from_formant * from_formant)) / std::pow(number, 1.5));
      }

      add(start, length, [&](double time) {
        phase += tau * hz * (1 + vibrato * std::sin(tau * 5.5 * time)) / rate;
        double wave = 0, number = 0;
        for (double gain : harmonics) wave += gain * std::sin(++number * phase);
        return wave * amplitude(-20 - swell_db * (1 - time / length)) * breath(time, length);
      });
    }
    return *this;
  }

  // Blows loud, pure blasts of up to a second, whose pitch wavers only a little.
  School& whistle() {
    for (double start = 0.5; start < seconds_; start += dice_.between(1.2, 3)) {
      double length = dice_.between(0.1, 1), hz = dice_.between(1200, 3200);
      double waver_hz = dice_.between(0, 20), phase = 0;
      add(start, length, [&](double time) {
        phase += tau * (hz + waver_hz * std::sin(tau * 3 * time)) / rate;
        return std::sin(phase) * amplitude(-16) * breath(time, length);
      });
    }
    return *this;
  }

  // Plays surdos, snares and agogô bells, at 140 beats a minute.
  School& drum() {
    const double sixteenth = 60.0 / 140 / 4;
    for (int step = 0; step * sixteenth < seconds_; step++) {
      double start = step * sixteenth, snare = amplitude(dice_.between(-24, -14));
      add(start, 0.2, [&](double time) { return noise() * snare * std::exp(-time / 0.03); });
      if (step % 4 == 0) strike(start, step % 8 ? 70 : 105, -14, 0.25);
      if (step % 3 == 0) {
        double bell_hz = step % 16 < 8 ? 740 : 990, bell_db = dice_.between(-32, -22);
        strike(start, bell_hz, bell_db, 0.2);
        strike(start, bell_hz * 2.63, bell_db - 6, 0.1);
      }
    }
    return *this;
  }

 private:
  double noise() { return dice_.between(-1, 1); }

  static double breath(double time, double length) {
    return std::min({time / 0.04, 1.0, (length - time) / 0.04});
  }

  void strike(double start, double hz, double db, double decay) {
    add(start, 8 * decay, [&](double time) {
      return std::sin(tau * hz * time) * amplitude(db) * std::exp(-time / decay);
    });
  }

  void add(double start, double length, auto wave) {
    size_t first = start * rate, end = std::min(size_t((start + length) * rate), sound_.size());
    for (size_t at = first; at < end; at++) sound_[at] += wave(double(at - first) / rate);
  }

  Dice dice_;
  int seconds_;
  Sound sound_;
};
