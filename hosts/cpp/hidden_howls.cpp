// Tests that the built library cuts howls which other sound might hide, and still spares that sound.
#include "catcher.hpp"
#include "checks.hpp"
#include "school.hpp"
#include "tones.hpp"

namespace {

// Plays a sound through a catcher, a stretch at a time.
struct Rehearsal {
  Sound sound;
  howl::Catcher catcher{usual};
  size_t played = 0;

  void play_until(double second) {
    const size_t end = second * rate;
    catcher.process(std::span(sound).subspan(played, end - played));
    played = end;
  }

  bool has_cut(double hz, int least_db) const {
    return std::ranges::any_of(catcher.cuts(), [&](const howl::Cut& cut) {
      return std::abs(cut.hz - hz) <= 6 && cut.depth_db >= least_db;
    });
  }

  bool fully_cuts_just(const std::vector<Tone>& howls) const {
    return catcher.cuts().size() == howls.size() &&
           std::ranges::all_of(howls, [&](Tone howl) { return has_cut(howl.hz, 18); });
  }
};

void a_howl_over_a_bass_note_is_cut_promptly() {
  for (const Sound& bass : {steady({{100, -22}}, 60),
                            steady({{100, -22}, {200, -28}, {300, -32}}, 60)}) {
    for (Tone howl : {Tone{3150, -25}, Tone{3100, -25}}) {
      Rehearsal rehearsal{with_howls(bass, {howl}, 1)};
      rehearsal.play_until(1.5);
      EXPECT(rehearsal.has_cut(howl.hz, 1));
      for (int second : {3, 60}) {
        rehearsal.play_until(second);
        EXPECT(rehearsal.fully_cuts_just({howl}));
      }
    }
  }
}

const std::vector<Tone> evenly_spaced = {{1000, -12}, {1045, -12}, {1090, -12}};

void howls_beside_each_other_are_each_cut() {
  const std::vector<Tone> groups[] = {
      evenly_spaced,
      {{600, -16}, {640, -16}, {680, -16}, {720, -16}, {760, -16}},
      {{1000, -6}, {1025, -12}},
      {{404, -2}, {474, -16}},
  };
  for (const std::vector<Tone>& howls : groups) {
    Rehearsal rehearsal{with_howls(Sound(60 * rate), howls)};
    for (int second : {9, 60}) {
      rehearsal.play_until(second);
      EXPECT(rehearsal.fully_cuts_just(howls));
    }
  }
}

void a_howl_beside_a_louder_protected_one_is_cut() {
  const howl::Band bands[] = {{.low_hz = 1000, .high_hz = 1000}};
  Rehearsal rehearsal{with_howls(Sound(60 * rate), {{1000, -3}, {1040, -17}}),
                      howl::Catcher(usual, bands)};
  for (int second : {9, 60}) {
    rehearsal.play_until(second);
    EXPECT(rehearsal.fully_cuts_just({{1040, -17}}));
  }
}

void the_limits_bind_evenly_spaced_howls() {
  const Sound sound = with_howls(Sound(11 * rate), evenly_spaced);

  const howl::Band bands[] = {{.low_hz = 1045, .high_hz = 1045}};
  Rehearsal with_band{sound, howl::Catcher(usual, bands)};
  with_band.play_until(9);
  EXPECT(with_band.fully_cuts_just({{1000, -12}, {1090, -12}}));

  howl::Settings few = usual;
  few.max_cuts = 2;
  Rehearsal with_two{sound, howl::Catcher(few)};
  with_two.play_until(9);
  EXPECT(with_two.catcher.cuts().size() == 2 && with_two.catcher.waiting_howl());

  howl::Settings patient = usual;
  patient.persistence_ms = 8000;
  Rehearsal with_patience{sound, howl::Catcher(patient)};
  with_patience.play_until(8);
  EXPECT(with_patience.catcher.cuts().empty());
  with_patience.play_until(11);
  EXPECT(with_patience.fully_cuts_just(evenly_spaced));

  howl::Catcher catcher(usual);
  Sound burst = steady(evenly_spaced, 0.15);
  burst.resize(rate);
  EXPECT(passes_exactly(burst, catcher));
}

void a_room_with_one_strong_echo_gets_a_cut() {
  howl::Settings settings = usual;
  settings.max_cuts = 60;
  howl::Catcher catcher(settings);
  const Hall room = Hall::with_one_echo(0.025, 0.5);
  EXPECT(seconds_of_howl(perform(room, School(1, 12).sound(), catcher)) > 1);
  EXPECT(!catcher.cuts().empty());
}

void a_low_howl_among_surdos_is_cut_and_stays_cut() {
  const Sound drums = School(4, 60).drum().sound();
  for (Tone howl : {Tone{140, -6}, Tone{145, -6}, Tone{135, -8}, Tone{155, -8}}) {
    Rehearsal rehearsal{with_howls(drums, {howl}, 1)};
    for (int second = 10; second <= 60; second++) {
      rehearsal.play_until(second);
      EXPECT(rehearsal.fully_cuts_just({howl}));
    }
  }
}

void a_minute_of_drums_is_spared() {
  for (unsigned seed = 1; seed <= 10; seed++) {
    howl::Catcher catcher(usual);
    EXPECT(passes_exactly(School(seed, 60).drum().sound(), catcher));
  }
}

}  // namespace

int main() {
  a_howl_over_a_bass_note_is_cut_promptly();
  howls_beside_each_other_are_each_cut();
  a_howl_beside_a_louder_protected_one_is_cut();
  the_limits_bind_evenly_spaced_howls();
  a_room_with_one_strong_echo_gets_a_cut();
  a_low_howl_among_surdos_is_cut_and_stays_cut();
  a_minute_of_drums_is_spared();
  std::puts("All the tests of hidden howls passed.");
}
