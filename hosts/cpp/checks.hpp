// What the test programs share.
#pragma once

#include <cstdio>
#include <cstdlib>
#include <cstring>

#include "catcher.hpp"
#include "hall.hpp"

#define EXPECT(condition) expect(condition, #condition, __func__, __LINE__)

namespace {

void expect(bool holds, const char* condition, const char* test, int line) {
  if (holds) return;
  std::fprintf(stderr, "%s, line %d: expected %s\n", test, line, condition);
  std::exit(1);
}

const howl::Settings usual = howl::default_settings(rate);

// Returns for how long the loudspeaker was near full power, which the music alone never is.
double seconds_of_howl(std::span<const float> played) {
  const size_t tenth = rate / 10;
  int tenths = 0;
  for (size_t at = 0; at + tenth <= played.size(); at += tenth) {
    tenths += level_db(played.subspan(at, tenth)) > -4;
  }
  return tenths / 10.0;
}

Sound perform(const Hall& hall, const Sound& sound, howl::Catcher& catcher) {
  return hall.perform(sound, [&](std::span<float> block) { catcher.process(block); });
}

bool passes_exactly(const Sound& sound, howl::Catcher& catcher) {
  Sound output = sound;
  catcher.process(output);
  return std::memcmp(output.data(), sound.data(), sound.size() * sizeof(float)) == 0;
}

}  // namespace
