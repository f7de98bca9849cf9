// Tests the built library as a mixer uses it, on more sound than the Stet tests can afford.
#include <bit>
#include <cstdio>
#include <thread>

#include "catcher.hpp"
#include "checks.hpp"
#include "school.hpp"
#include "tones.hpp"

namespace {

void a_howl_is_stopped_during_the_music() {
  for (unsigned seed = 1; seed <= 5; seed++) {
    const Hall hall(seed, 2);
    const Sound music = School(seed, 12).sing(165).whistle().drum().sound();
    howl::Catcher catcher(usual);
    EXPECT(seconds_of_howl(hall.perform(music, [](auto) {})) > 8);
    EXPECT(seconds_of_howl(perform(hall, music, catcher)) < 1);
  }
}

void a_howl_in_a_quiet_hall_is_stopped_early_and_its_cuts_are_released() {
  for (unsigned seed = 1; seed <= 5; seed++) {
    howl::Catcher catcher(usual);
    EXPECT(level_db(perform(Hall(seed, 2), School(seed, 8).sound(), catcher)) < -30);
    EXPECT(!catcher.cuts().empty());

    const Sound without_feedback = School(seed, 30).sound();
    EXPECT(!passes_exactly(without_feedback, catcher));
    EXPECT(catcher.cuts().empty());
    EXPECT(passes_exactly(without_feedback, catcher));
  }
}

void two_howls_close_in_pitch_are_cut_during_the_music() {
  for (double apart_hz : {3, 7, 15, 30, 45}) {
    const Sound music = School(1, 5).sing(165).whistle().drum().sound();
    const Sound input = with_howls(music, {{1500, -4}, {1500 + apart_hz, -6}});
    Sound output = input;
    howl::Catcher catcher(usual);
    catcher.process(output);
    EXPECT(level_db(std::span(output).last(rate)) < level_db(std::span(input).last(rate)) - 6);
    for (const howl::Cut& cut : catcher.cuts()) EXPECT(1495 <= cut.hz && cut.hz <= 1505 + apart_hz);
  }
}

void singers_whistles_and_drums_are_spared() {
  for (unsigned seed = 1; seed <= 3; seed++) {
    howl::Catcher catcher(usual);
    EXPECT(passes_exactly(School(seed, 10).sing(87).sound(), catcher));
    EXPECT(passes_exactly(School(seed, 20).sing(440).sound(), catcher));
    EXPECT(passes_exactly(School(seed, 20).whistle().sound(), catcher));
    EXPECT(passes_exactly(School(seed, 20).drum().sound(), catcher));
    EXPECT(passes_exactly(School(seed, 20).sing(165).sing(330).whistle().drum().sound(), catcher));
  }
}

void the_limits_hold_in_a_hall_that_is_far_too_loud() {
  howl::Settings settings = usual;
  settings.max_cuts = 3;
  settings.max_depth_db = 5;
  howl::Catcher catcher(settings);

  size_t most_cuts = 0;
  Hall(1, 6).perform(School(1, 20).sound(), [&](std::span<float> block) {
    catcher.process(block);
    most_cuts = std::max(most_cuts, catcher.cuts().size());
    for (const howl::Cut& cut : catcher.cuts()) EXPECT(cut.depth_db <= 5);
  });
  EXPECT(most_cuts == 3);
}

void a_protected_howl_is_left_alone() {
  const howl::Band bands[] = {{.low_hz = 750, .high_hz = 850}};  // This hall howls at 804 Hz.
  howl::Catcher catcher(usual, bands);
  EXPECT(seconds_of_howl(perform(Hall(1, 6), School(1, 8).sound(), catcher)) > 6);
  for (const howl::Cut& cut : catcher.cuts()) EXPECT(cut.hz < 750 || cut.hz > 850);
}

void check_sound(const Hall& hall, howl::Catcher& catcher) {
  catcher.start_sound_check();
  perform(hall, School(1, 20).sound(), catcher);
  catcher.end_sound_check();
}

void a_sound_check_fixes_its_cuts() {
  howl::Catcher catcher(usual);
  check_sound(Hall(1, 3), catcher);
  const size_t count = catcher.cuts().size();
  EXPECT(!passes_exactly(School(1, 30).sound(), catcher));
  EXPECT(catcher.cuts().size() == count && std::ranges::all_of(catcher.cuts(), howl::is_fixed));
}

void freed_cuts_are_released() {
  howl::Catcher catcher(usual);
  check_sound(Hall(1, 3), catcher);
  EXPECT(!catcher.free_cut(INT64_MIN) && !catcher.free_cut(INT64_MAX));

  const std::vector<howl::Cut> cuts(catcher.cuts().begin(), catcher.cuts().end());
  for (const howl::Cut& cut : cuts) EXPECT(catcher.free_cut(cut.hz) && !catcher.free_cut(cut.hz));
  EXPECT(!passes_exactly(School(1, 30).sound(), catcher));
  EXPECT(catcher.cuts().empty());
}

void a_howl_with_no_room_is_reported() {
  howl::Settings settings = usual;
  settings.max_cuts = 0;
  howl::Catcher catcher(settings);
  EXPECT(!catcher.waiting_howl());
  perform(Hall(1, 2), School(1, 8).sound(), catcher);
  EXPECT(catcher.waiting_howl() == 804);
}

// In a quiet hall, nothing but a howl gets as loud as the threshold.
bool howls_when_quiet(const Hall& hall, howl::Catcher& catcher) {
  const Sound played = perform(hall, School(2, 30).sound(), catcher);
  for (size_t at = 0; at < played.size(); at += rate / 10) {
    if (level_db({&played[at], rate / 10}) > usual.threshold_db) return true;
  }
  return false;
}

void last_weeks_preset_stops_howls_before_they_start() {
  for (unsigned seed = 1; seed <= 5; seed++) {
    const Hall hall(seed, 3);
    howl::Catcher last_week(usual);
    check_sound(hall, last_week);
    const std::string preset = howl::preset_of(last_week.cuts());

    howl::Catcher loaded(usual, {}, preset), fresh(usual);
    EXPECT(howls_when_quiet(hall, fresh));
    EXPECT(!howls_when_quiet(hall, loaded));
    EXPECT(howl::preset_of(loaded.cuts()) == preset);
  }
}

void a_shift_follows_a_hall_that_has_warmed_up() {
  for (unsigned seed : {1, 2, 4}) {
    const Hall cold(seed, 3), warm = cold.warmed(20);
    howl::Catcher checked(usual);
    check_sound(cold, checked);
    const std::string preset = howl::preset_of(checked.cuts());

    // The fixed cuts fill the list, so no live one can help.
    howl::Settings full = usual;
    full.max_cuts = checked.cuts().size();
    howl::Catcher left(full, {}, preset), shifted(full, {}, preset);
    EXPECT(shifted.shift_fixed_cuts(INT64_MIN) == 0 && shifted.shift_fixed_cuts(INT64_MAX) == 0);
    EXPECT(shifted.shift_fixed_cuts(20) == full.max_cuts);
    EXPECT(seconds_of_howl(perform(warm, School(2, 20).sound(), left)) > 10);
    EXPECT(seconds_of_howl(perform(warm, School(2, 20).sound(), shifted)) == 0);
  }
}

void the_most_cuts_that_fit_are_shifted_and_still_survive_a_save() {
  howl::Settings settings = howl::default_settings(768000);
  settings.max_cuts = howl_most_cuts;
  std::string spaced, every_pitch;
  for (int hz = 10; hz <= 300000; hz += hz / 85 + 8) spaced += std::to_string(hz) + " 6\n";
  for (int hz = 1; hz <= 300000; hz++) every_pitch += std::to_string(hz) + " 6\n";

  howl::Catcher loose(settings, {}, spaced);
  EXPECT(loose.cuts().size() > 500 && loose.shift_fixed_cuts(50) == std::ssize(loose.cuts()));

  // With no room to spare, rounding holds back one cut, and that one holds back those behind it.
  howl::Catcher catcher(settings, {}, every_pitch);
  const size_t count = catcher.cuts().size();
  EXPECT(count == 636 && catcher.shift_fixed_cuts(50) == 9);
  for (int thousandths = 50; thousandths >= -50; thousandths--) {
    catcher.shift_fixed_cuts(thousandths);
    const howl::Catcher loaded(settings, {}, howl::preset_of(catcher.cuts()));
    EXPECT(loaded.cuts().size() == count);
  }
}

void other_threads_save_a_copy_while_the_audio_runs() {
  howl::Catcher catcher(usual, {}, "2500 9\n1000 18");
  const std::vector<howl::Cut> cuts(catcher.cuts().begin(), catcher.cuts().end());
  auto save = [&] {
    for (int i = 0; i < 200000; i++) EXPECT(howl::preset_of(cuts) == "1000 18\n2500 9\n");
  };
  const std::jthread first(save), second(save);
  EXPECT(catcher.free_cut(1000));
  check_sound(Hall(1, 3), catcher);
  EXPECT(howl::preset_of({}).empty());
}

void a_preset_is_reported_on_even_if_a_comment_is_not_utf8() {
  const howl::Catcher catcher(usual, {}, "# sal\xe3o\r\n1000 6\r\n2500 30\r\n");
  auto lines = catcher.preset_report();
  EXPECT(lines.size() == 2 && lines[1].line_number == 3 && lines[1].hz == 2500);
  EXPECT(howl::explain(lines[0]) == "loaded as written");
  EXPECT(howl::explain(lines[1]) == "loaded at the depth limit, since it was deeper");
}

void a_bad_preset_throws() {
  int64_t line_number = 0;
  try {
    howl::Catcher catcher(usual, {}, "1000 18\n\n2500 0\n");
  } catch (const howl::BadPreset& error) {
    line_number = error.line_number;
    EXPECT(std::string_view(error.what()).starts_with("line 3 of the preset"));
  }
  EXPECT(line_number == 3);
}

void a_preset_of_every_pitch_loads_at_the_largest_settings() {
  howl::Settings settings = howl::default_settings(768000);
  settings.max_cuts = howl_most_cuts;
  settings.max_depth_db = INT64_MAX;
  std::string every_pitch;
  for (int hz = 384000; hz >= 1; hz--) every_pitch += std::to_string(hz) + " 9223372036854775807\n";

  howl::Catcher catcher(settings, {}, every_pitch);
  EXPECT(catcher.preset_report().size() == 384000 && catcher.cuts().size() > 600);
  const std::string saved = howl::preset_of(catcher.cuts());
  EXPECT(howl::preset_of(howl::Catcher(settings, {}, saved).cuts()) == saved);

  const Sound input = School(1, 2).drum().sound();
  Sound output = input;
  catcher.process(output);
  EXPECT(level_db(output) < level_db(input));
}

void bad_settings_throw() {
  std::string reason;
  try {
    howl::Catcher catcher(howl::default_settings(100));
  } catch (const std::invalid_argument& error) {
    reason = error.what();
  }
  EXPECT(reason == "the sample rate has to be from 8,000 to 768,000 Hz");
}

void any_bits_are_safe_at_the_largest_settings() {
  const int fastest = 768000;
  howl::Settings settings = howl::default_settings(fastest);
  settings.max_cuts = howl_most_cuts;
  howl::Catcher catcher(settings);
  catcher.process({});

  Sound tone(3 * fastest);
  auto play_tone = [&] {
    for (size_t at = 0; at < tone.size(); at++) tone[at] = std::sin(tau * 1000 * at / fastest);
    catcher.process(tone);
    return level_db(std::span(tone).last(fastest / 10));
  };
  EXPECT(std::abs(play_tone() + 18) < 0.1);

  Dice dice(1);
  Sound garbage(fastest);
  for (float& sample : garbage) sample = std::bit_cast<float>(uint32_t(dice.engine()));
  catcher.process(garbage);
  EXPECT(std::abs(play_tone() + 18) < 0.1);
}

}  // namespace

int main() {
  a_howl_is_stopped_during_the_music();
  a_howl_in_a_quiet_hall_is_stopped_early_and_its_cuts_are_released();
  two_howls_close_in_pitch_are_cut_during_the_music();
  singers_whistles_and_drums_are_spared();
  the_limits_hold_in_a_hall_that_is_far_too_loud();
  a_protected_howl_is_left_alone();
  a_sound_check_fixes_its_cuts();
  freed_cuts_are_released();
  a_howl_with_no_room_is_reported();
  last_weeks_preset_stops_howls_before_they_start();
  a_shift_follows_a_hall_that_has_warmed_up();
  the_most_cuts_that_fit_are_shifted_and_still_survive_a_save();
  other_threads_save_a_copy_while_the_audio_runs();
  a_preset_is_reported_on_even_if_a_comment_is_not_utf8();
  a_bad_preset_throws();
  a_preset_of_every_pitch_loads_at_the_largest_settings();
  bad_settings_throw();
  any_bits_are_safe_at_the_largest_settings();
  std::puts("All the C++ tests passed.");
}
