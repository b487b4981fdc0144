// Calls the built library as an editor would, on whole portraits.
#include <chrono>
#include <cstdio>
#include <cstdlib>
#include <thread>

#include "gentleskin.h"
#include "portrait.h"

// Settings with no spot size or feather are how an editor from before those builds.
#pragma GCC diagnostic ignored "-Wmissing-field-initializers"

#define EXPECT(condition) \
  ((condition) ? void() : (std::printf("line %d failed: %s\n", __LINE__, #condition), std::exit(1)))

static gentleskin_Layout layout_of(const Image &picture) {
  return {.width = picture.width, .height = picture.height, .stride = 3 * picture.width,
          .format = gentleskin_Format_rgb};
}

// A patch of calm skin, between the eyebrows.
static gentleskin_Patch patch_of(const Image &picture) {
  return {.x = picture.width / 2 - picture.height / 70, .y = picture.height / 3,
          .width = picture.height / 35, .height = picture.height / 35};
}

static Image retouched(const Portrait &portrait, gentleskin_Settings settings,
                       std::vector<gentleskin_Patch> patches = {}) {
  Image picture = portrait.picture;
  gentleskin_Layout layout = layout_of(picture);
  patches.push_back(patch_of(picture));
  auto outcome = gentleskin_retouch({picture.bytes.data(), picture.bytes.size()}, &layout,
                                    {patches.data(), patches.size()},
                                    {portrait.mask.bytes.data(), portrait.mask.bytes.size()}, &settings);
  EXPECT(outcome.kind == gentleskin_NothingOrProblem_ok);
  return picture;
}

static void expect_limits_kept(const Portrait &before, const Image &after, int limit) {
  gentleskin_Layout layout = layout_of(after);
  gentleskin_Patch patch = patch_of(after);
  auto skin = gentleskin_find_skin({before.picture.bytes.data(), before.picture.bytes.size()}, &layout,
                                   {&patch, 1}, {before.mask.bytes.data(), before.mask.bytes.size()});
  EXPECT(skin.kind == gentleskin_U8ListOrProblem_ok && skin.ok.size == before.mask.bytes.size());
  EXPECT(skin.ok.data[0] == 0 && skin.ok.data[skin.ok.size - 1] == 0);  // The two blankets.

  for (size_t i = 0; i < after.bytes.size(); i++) {
    bool may_change = before.mask.bytes[i / 3] == 0 && skin.ok.data[i / 3] != 0;
    EXPECT(std::abs(after.bytes[i] - before.picture.bytes[i]) <= (may_change ? limit : 0));
  }
  gentleskin_drop_U8List(&skin.ok);
}

// Redness here is red minus green. A blotch also dims all three channels a little, which stays.
static double total_redness_difference(const Image &a, const Image &b) {
  double total = 0;
  for (size_t i = 0; i < a.bytes.size(); i += 3)
    total += std::abs((a.bytes[i] - a.bytes[i + 1]) - (b.bytes[i] - b.bytes[i + 1]));
  return total;
}

static int largest_difference(const Image &a, const Image &b) {
  int largest = 0;
  for (size_t i = 0; i < a.bytes.size(); i++) largest = std::max(largest, std::abs(a.bytes[i] - b.bytes[i]));
  return largest;
}

// The portrait is 600 by 700.
static void protect_lips(Portrait &portrait) {
  for (int y = 455; y < 505; y++) std::fill_n(&portrait.mask.bytes[y * 600 + 245], 110, 255);
}

// The same face can be drawn without blotches, and with the same grain, so the right answer is known.
static void blotches_fade_and_a_clear_face_stays(Tint skin) {
  const gentleskin_Settings settings{.strength = 100, .limit = 40, .radius = 70};
  Portrait blotchy = draw_portrait(600, 700, skin), clear = draw_portrait(600, 700, skin, false);
  Image after = retouched(blotchy, settings);
  expect_limits_kept(blotchy, after, 40);

  double left = total_redness_difference(after, clear.picture)
                / total_redness_difference(blotchy.picture, clear.picture);
  std::printf("%.0f%% of the blotches' redness is left\n", 100 * left);
  EXPECT(left < 1.0 / 3);

  // Where lips blend into skin they have a blotch's color, so only a mask keeps that rim exactly.
  EXPECT(largest_difference(retouched(clear, settings), clear.picture) <= 7);
  protect_lips(clear);
  EXPECT(largest_difference(retouched(clear, settings), clear.picture) <= 5);
}

// The forehead's red is blown, so the usual patch is skipped, and a cheek is sampled too.
static void an_overexposed_clear_face_stays() {
  Tint skin = pale_skin;
  for (float &level : skin) level *= 1.16f;
  Portrait clear = draw_portrait(600, 700, skin, false);
  protect_lips(clear);
  const gentleskin_Settings settings{.strength = 100, .limit = 40, .radius = 70};
  gentleskin_Patch light_and_shade{.x = 340, .y = 410, .width = 140, .height = 20};
  EXPECT(largest_difference(retouched(clear, settings, {light_and_shade}), clear.picture) <= 5);

  // By the shade alone, the highlight isn't skin.
  gentleskin_Patch shade{.x = 420, .y = 420, .width = 20, .height = 20};
  EXPECT(largest_difference(retouched(clear, settings, {shade}), clear.picture) <= 5);
}

static void threads_agree() {
  const gentleskin_Settings settings{.strength = 80, .limit = 12, .radius = 70, .spot_size = 14, .feather = 20};
  Portrait portrait = draw_portrait(600, 700, tan_skin);
  add_spots(portrait.picture, 60, 9);
  gentleskin_limit_threads(1);
  Image alone = retouched(portrait, settings);
  gentleskin_limit_threads(0);

  std::vector<std::jthread> callers;
  for (int i = 0; i < 4; i++)
    callers.emplace_back([&] { EXPECT(retouched(portrait, settings).bytes == alone.bytes); });
}

// An editor may have stored these numbers.
static_assert(gentleskin_Problem_bad_layout == 0 && gentleskin_Problem_bad_mask == 1
              && gentleskin_Problem_bad_patch == 2 && gentleskin_Problem_no_samples == 3
              && gentleskin_Problem_bad_strength == 4 && gentleskin_Problem_bad_limit == 5
              && gentleskin_Problem_bad_radius == 6 && gentleskin_Problem_blown_samples == 7
              && gentleskin_Problem_bad_spot_size == 8 && gentleskin_Problem_bad_feather == 9);

static void a_refused_call_changes_nothing() {
  Portrait portrait = draw_portrait(120, 140, tan_skin);
  std::vector<uint8_t> bytes = portrait.picture.bytes;
  gentleskin_Layout layout = layout_of(portrait.picture);
  gentleskin_Patch patch = patch_of(portrait.picture);
  gentleskin_Settings settings{.strength = 100, .limit = 40, .radius = 14};
  gentleskin_Bytes mask{portrait.mask.bytes.data(), portrait.mask.bytes.size()};
  auto is_refused = [&](gentleskin_Problem problem, gentleskin_PatchSlice patches, gentleskin_Bytes protection) {
    auto outcome = gentleskin_retouch({bytes.data(), bytes.size()}, &layout, patches, protection, &settings);
    return outcome.kind == gentleskin_NothingOrProblem_failed && outcome.failed == problem;
  };

  EXPECT(is_refused(gentleskin_Problem_no_samples, {nullptr, 0}, mask));
  EXPECT(is_refused(gentleskin_Problem_bad_mask, {&patch, 1}, {nullptr, 0}));
  layout.height = INT64_MAX;
  EXPECT(is_refused(gentleskin_Problem_bad_layout, {&patch, 1}, mask));
  EXPECT(bytes == portrait.picture.bytes);
}

static void a_camera_sized_picture_keeps_the_limits() {
  Portrait portrait = draw_portrait(4000, 6000, pale_skin);
  for (int radius : {600, 100, 1}) {
    auto start = std::chrono::steady_clock::now();
    Image after = retouched(portrait, {.strength = 100, .limit = 15, .radius = radius});
    std::chrono::duration<double> time = std::chrono::steady_clock::now() - start;
    std::printf("24 megapixels with a radius of %d: %.2f s\n", radius, time.count());
    expect_limits_kept(portrait, after, 15);
    if (radius == 600) EXPECT(largest_difference(after, portrait.picture) == 15);
  }
}

// The widest blotches here are about 700 pixels across.
static void a_camera_sized_picture_fades_as_a_small_one_does() {
  Portrait blotchy = draw_portrait(4000, 6000, tan_skin), clear = draw_portrait(4000, 6000, tan_skin, false);
  double before = total_redness_difference(blotchy.picture, clear.picture), previous = 1;
  for (int radius : {200, 400, 600}) {
    Image after = retouched(blotchy, {.strength = 100, .limit = 40, .radius = radius});
    double left = total_redness_difference(after, clear.picture) / before;
    std::printf("%.0f%% of the blotches' redness is left with a radius of %d\n", 100 * left, radius);
    EXPECT(left < previous);
    previous = left;
  }
  EXPECT(previous < 1.0 / 4);
}

static std::vector<gentleskin_Patch> spots_of(const Portrait &portrait, int size) {
  gentleskin_Layout layout = layout_of(portrait.picture);
  gentleskin_Patch patch = patch_of(portrait.picture);
  auto spots = gentleskin_find_spots({portrait.picture.bytes.data(), portrait.picture.bytes.size()}, &layout,
                                     {&patch, 1}, {portrait.mask.bytes.data(), portrait.mask.bytes.size()}, size);
  EXPECT(spots.kind == gentleskin_PatchListOrProblem_ok);
  std::vector<gentleskin_Patch> boxes(spots.ok.data, spots.ok.data + spots.ok.size);
  gentleskin_drop_PatchList(&spots.ok);
  return boxes;
}

static double mean_around(const Image &picture, Spot spot, int reach, int channel) {
  double total = 0;
  for (int y = spot.y - reach; y <= spot.y + reach; y++)
    for (int x = spot.x - reach; x <= spot.x + reach; x++)
      total += picture.bytes[3 * (size_t(y) * picture.width + x) + channel];
  return total / ((2 * reach + 1) * (2 * reach + 1));
}

// The face is retouched with and without its spots. Its lashes, creases and lips are none.
static void spots_heal(Portrait clear, int count, int width, gentleskin_Settings settings) {
  Portrait spotty = clear;
  std::vector<Spot> spots = add_spots(spotty.picture, count, width);
  EXPECT(spots_of(clear, settings.spot_size).empty());
  EXPECT(spots_of(spotty, settings.spot_size).size() == spots.size());
  Image healed = retouched(spotty, settings), expected = retouched(clear, settings);
  for (Spot spot : spots)
    for (int c = 0; c < 3; c++)
      EXPECT(std::abs(mean_around(healed, spot, width / 2, c) - mean_around(expected, spot, width / 2, c)) <= 3);
}

static double best_time(const Portrait &portrait, gentleskin_Settings settings) {
  double best = INFINITY;
  for (int i = 0; i < 3; i++) {
    auto start = std::chrono::steady_clock::now();
    retouched(portrait, settings);
    best = std::min(best, std::chrono::duration<double>(std::chrono::steady_clock::now() - start).count());
  }
  return best;
}

// The times are only printed, since a busy machine can make them anything.
static void a_camera_sized_picture_heals() {
  Portrait portrait = draw_portrait(4000, 6000, tan_skin, false);
  gentleskin_Settings settings{.strength = 100, .limit = 120, .radius = 200, .spot_size = 100};
  spots_heal(portrait, 200, 90, settings);
  add_spots(portrait.picture, 200, 90);
  double healing = best_time(portrait, settings);
  settings.spot_size = 0;
  std::printf("24 megapixels with 200 spots: %.2f s, and %.2f s at a size of 0\n", healing,
              best_time(portrait, settings));
}

// The widest feather takes the most work where protected pixels are just within its reach.
static void a_camera_sized_picture_is_feathered() {
  Portrait portrait = draw_portrait(4000, 6000, tan_skin);
  for (int y = 0; y < 6000; y++)
    for (int x = 0; x < 4000; x++) portrait.mask.bytes[size_t(y) * 4000 + x] = x % 400 == 0 && y % 400 == 0;
  gentleskin_Settings settings{.strength = 100, .limit = 40, .radius = 600};
  Image full = retouched(portrait, settings);
  double unfeathered = best_time(portrait, settings);
  settings.feather = 200;
  Image eased = retouched(portrait, settings);
  std::printf("24 megapixels with a feather of 200: %.2f s, and %.2f s with none\n", best_time(portrait, settings),
              unfeathered);

  auto gap = [](int at, int size) { return at < size - 400 ? std::min(at % 400, 400 - at % 400) : at % 400; };
  for (size_t i = 0; i < eased.bytes.size(); i++) {
    double share = std::min(std::hypot(gap(i / 3 % 4000, 4000), gap(i / 3 / 4000, 6000)) / 200, 1.0);
    int level = portrait.picture.bytes[i];
    EXPECT(std::abs(eased.bytes[i] - level - share * (full.bytes[i] - level)) <= 0.6);
  }
}

int main() {
  a_camera_sized_picture_is_feathered();
  a_camera_sized_picture_heals();
  for (Tint skin : {pale_skin, tan_skin, dark_skin})
    spots_heal(draw_portrait(600, 700, skin), 60, 9, {.strength = 100, .limit = 120, .radius = 70, .spot_size = 14});
  a_camera_sized_picture_keeps_the_limits();
  a_camera_sized_picture_fades_as_a_small_one_does();
  for (Tint skin : {pale_skin, tan_skin, dark_skin}) blotches_fade_and_a_clear_face_stays(skin);
  an_overexposed_clear_face_stays();
  threads_agree();
  a_refused_call_changes_nothing();
}
