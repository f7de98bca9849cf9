// A C++ class around the library's C interface.
#pragma once

#include <optional>
#include <span>
#include <stdexcept>
#include <string>

#include "howl.h"

namespace howl {

using Settings = howl_Settings;
using Band = howl_Band;
using Cut = howl_Cut;

inline Settings default_settings(int sample_rate) { return howl_default_settings(sample_rate); }

inline bool is_fixed(const Cut& cut) { return howl_Cut_is_fixed(&cut); }

// Looks after one channel. Use it from one thread at a time. It's hidden from the linker because
// the C types that it holds are.
class [[gnu::visibility("hidden")]] Catcher {
 public:
  // Throws std::invalid_argument if the settings can't be used.
  explicit Catcher(const Settings& settings, std::span<const Band> protected_bands = {}) {
    auto made = howl_Catcher_new(&settings, {protected_bands.data(), protected_bands.size()});
    if (made.kind == howl_CatcherOrBadSettings_failed) {
      howl_Str reason = howl_explain(made.failed);
      throw std::invalid_argument(std::string(reason.data, reason.size));
    }
    handle_ = made.ok;
  }

  Catcher(const Catcher&) = delete;
  Catcher& operator=(const Catcher&) = delete;
  ~Catcher() { howl_drop_Catcher(&handle_); }

  // Filters the next samples in place. It doesn't allocate, so an audio callback can call it.
  void process(std::span<float> samples) {
    howl_Catcher_process(&handle_, {samples.data(), samples.size()});
  }

  // No cut is released or given up during a sound check, and its end makes them all fixed. An audio
  // callback can call both.
  void start_sound_check() { howl_Catcher_start_sound_check(&handle_); }
  void end_sound_check() { howl_Catcher_end_sound_check(&handle_); }

  // Makes the fixed cut at exactly this pitch live, and returns whether there was one. An audio
  // callback can call it.
  bool free_cut(int64_t hz) { return howl_Catcher_free_cut(&handle_, hz); }

  // Returns the pitch of the latest howl that found no room in the last second. An audio callback
  // can call it.
  std::optional<int64_t> waiting_howl() const {
    auto hz = howl_Catcher_waiting_howl(&handle_);
    return hz.is_some ? std::optional(hz.value) : std::nullopt;
  }

  // The list is good until the next call that isn't const.
  std::span<const Cut> cuts() const {
    howl_CutSlice cuts = howl_Catcher_cuts(&handle_);
    return {cuts.data, cuts.size};
  }

 private:
  howl_Catcher handle_;
};

}  // namespace howl
