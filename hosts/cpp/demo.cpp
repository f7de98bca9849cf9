// Rehearses in a simulated hall with the microphone too loud, without a catcher and then with.
#include <cinttypes>
#include <cstdio>

#include "catcher.hpp"
#include "school.hpp"

int main() {
  const int seconds = 10;
  const Hall hall(/*seed=*/1, /*excess_db=*/2);
  const Sound music = School(/*seed=*/1, seconds).sing(165).whistle().drum().sound();

  const Sound without = hall.perform(music, [](std::span<float>) {});

  howl::Catcher catcher(howl::default_settings(rate));
  std::vector<std::vector<howl::Cut>> cuts_by_second(seconds);
  size_t done = 0;
  const Sound with = hall.perform(music, [&](std::span<float> block) {
    catcher.process(block);
    auto cuts = catcher.cuts();
    cuts_by_second[done / rate].assign(cuts.begin(), cuts.end());
    done += block.size();
  });

  std::puts("second  without     with  cuts");
  for (int second = 0; second < seconds; second++) {
    auto level = [&](const Sound& sound) { return level_db({&sound[second * rate], rate}); };
    std::printf("%6d %5.0f dB %5.0f dB", second + 1, level(without), level(with));
    for (const howl::Cut& cut : cuts_by_second[second]) {
      std::printf("  %" PRId64 " Hz -%" PRId64 " dB", cut.hz, cut.depth_db);
    }
    std::puts("");
  }
}
