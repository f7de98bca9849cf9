// A C++ class around the library's C interface.
#pragma once

#include <memory>
#include <optional>
#include <span>
#include <stdexcept>
#include <string>
#include <string_view>

#include "howl.h"

namespace howl {

using Settings = howl_Settings;
using Band = howl_Band;
using Cut = howl_Cut;
using PresetLine = howl_PresetLine;

inline Settings default_settings(int sample_rate) { return howl_default_settings(sample_rate); }

inline bool is_fixed(const Cut& cut) { return howl_Cut_is_fixed(&cut); }

// Returns the preset for a list of cuts. Any thread can call it with a copy of the list, but it
// allocates.
inline std::string preset_of(std::span<const Cut> cuts) {
  howl_Text text = howl_preset_of({cuts.data(), cuts.size()});
  const std::unique_ptr<howl_Text, void (*)(howl_Text*)> owner(&text, howl_drop_Text);
  return {text.data, text.size};
}

// Says what became of a preset's cut, in words for the crew.
inline std::string_view explain(const PresetLine& line) {
  howl_Str words = howl_explain_outcome(line.outcome);
  return {words.data, words.size};
}

struct BadPreset : std::invalid_argument {
  explicit BadPreset(int64_t line)
      : std::invalid_argument("line " + std::to_string(line) +
                              " of the preset has to be a pitch and a depth, as two whole numbers"
                              " from 1 up that are small enough to hold"),
        line_number(line) {}

  // The first bad line, counting all lines from 1.
  int64_t line_number;
};

// Looks after one channel. Use it from one thread at a time. It's hidden from the linker because
// the C types that it holds are.
class [[gnu::visibility("hidden")]] Catcher {
 public:
  // Starts with the preset's cuts, if it's given one. Throws std::invalid_argument if the settings
  // can't be used, or else BadPreset if the preset can't be read.
  explicit Catcher(const Settings& settings, std::span<const Band> protected_bands = {},
                   std::string_view preset = {}) {
    auto made = howl_Catcher_load(&settings, {protected_bands.data(), protected_bands.size()},
                                  {reinterpret_cast<const uint8_t*>(preset.data()), preset.size()});
    if (made.kind == howl_CatcherOrBadPresetOrBadSettings_failed) {
      if (made.failed.kind == howl_BadPresetOrBadSettings_BadPreset) {
        throw BadPreset(made.failed.BadPreset.line_number);
      }
      howl_Str reason = howl_explain(made.failed.BadSettings);
      throw std::invalid_argument(std::string(reason.data, reason.size));
    }
    handle_ = made.ok;
  }

  Catcher(const Catcher&) = delete;
  Catcher& operator=(const Catcher&) = delete;
  ~Catcher() { howl_drop_Catcher(&handle_); }

  // Filters the next samples in place. It doesn't allocate, so an audio callback can call it.
  void process(std::span<float> samples) {
    howl_Catcher_process(&handle_, {samples.data(), samples.size()});
  }

  // No cut is released or given up during a sound check, and its end makes them all fixed. An audio
  // callback can call both.
  void start_sound_check() { howl_Catcher_start_sound_check(&handle_); }
  void end_sound_check() { howl_Catcher_end_sound_check(&handle_); }

  // Makes the fixed cut at exactly this pitch live, and returns whether there was one. An audio
  // callback can call it.
  bool free_cut(int64_t hz) { return howl_Catcher_free_cut(&handle_, hz); }

  // Moves the fixed cuts by -50 to 50 thousandths of their pitch, and returns how many changed
  // pitch. Any other number changes nothing. An audio callback can call it.
  int64_t shift_fixed_cuts(int64_t thousandths) {
    return howl_Catcher_shift_fixed_cuts(&handle_, thousandths);
  }

  // Returns the pitch of the latest howl that found no room in the last second. An audio callback
  // can call it.
  std::optional<int64_t> waiting_howl() const {
    auto hz = howl_Catcher_waiting_howl(&handle_);
    return hz.is_some ? std::optional(hz.value) : std::nullopt;
  }

  // The list is good until the next call that isn't const.
  std::span<const Cut> cuts() const {
    howl_CutSlice cuts = howl_Catcher_cuts(&handle_);
    return {cuts.data, cuts.size};
  }

  // Returns what became of each of the preset's cuts, in the text's order. The list is good until
  // the next call that isn't const.
  std::span<const PresetLine> preset_report() const {
    howl_PresetLineSlice lines = howl_Catcher_preset_report(&handle_);
    return {lines.data, lines.size};
  }

 private:
  howl_Catcher handle_;
};

}  // namespace howl
