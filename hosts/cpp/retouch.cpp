// A small caller, which retouches one PPM file, and prints the box of each spot.
#include <charconv>
#include <cstdio>
#include <iostream>

#include "gentleskin.h"
#include "image.h"

static const char *describe(gentleskin_Problem problem) {
  switch (problem) {
    case gentleskin_Problem_bad_layout: return "the picture's size doesn't match its bytes";
    case gentleskin_Problem_bad_mask: return "the mask isn't the picture's size";
    case gentleskin_Problem_bad_patch: return "a patch is empty or outside the picture";
    case gentleskin_Problem_no_samples: return "no patch has unprotected skin";
    case gentleskin_Problem_bad_strength: return "the strength has to be from 0 to 100";
    case gentleskin_Problem_bad_limit: return "the limit has to be from 0 to 255";
    case gentleskin_Problem_bad_radius: return "the radius has to be at least 1";
    case gentleskin_Problem_blown_samples: return "the sampled skin is blown out, so sample somewhere less bright";
    case gentleskin_Problem_bad_spot_size: return "the spot size has to be from 0 to 200";
    case gentleskin_Problem_bad_feather: return "the feather has to be from 0 to 200";
  }
  return "the library refused the request";
}

// Returns the boxes of the spots.
static std::vector<gentleskin_Patch> retouch(Image &picture, const Image &mask,
                                             const std::vector<gentleskin_Patch> &patches,
                                             const gentleskin_Settings &settings) {
  // The library only sees the mask's bytes, so it couldn't tell that a mask is turned on its side.
  if (mask.width != picture.width) throw std::runtime_error(describe(gentleskin_Problem_bad_mask));

  gentleskin_Layout layout{.width = picture.width, .height = picture.height,
                           .stride = int64_t(3) * picture.width, .format = gentleskin_Format_rgb};
  gentleskin_PatchSlice samples{patches.data(), patches.size()};
  gentleskin_Bytes protection{mask.bytes.data(), mask.bytes.size()};

  // The spots have to be listed before they're healed.
  std::vector<gentleskin_Patch> boxes;
  if (settings.spot_size != 0) {
    auto spots = gentleskin_find_spots({picture.bytes.data(), picture.bytes.size()}, &layout, samples,
                                       protection, settings.spot_size);
    if (spots.kind == gentleskin_PatchListOrProblem_ok) {
      boxes.assign(spots.ok.data, spots.ok.data + spots.ok.size);
      gentleskin_drop_PatchList(&spots.ok);
    } else if (spots.failed != gentleskin_Problem_blown_samples) {
      // Blown samples are left for the next call to refuse, since it names a bad setting first.
      throw std::runtime_error(describe(spots.failed));
    }
  }

  auto outcome = gentleskin_retouch({picture.bytes.data(), picture.bytes.size()}, &layout, samples,
                                    protection, &settings);
  if (outcome.kind == gentleskin_NothingOrProblem_failed) throw std::runtime_error(describe(outcome.failed));
  return boxes;
}

static int64_t number(const std::string &text) {
  int64_t value = 0;
  auto [end, error] = std::from_chars(text.data(), text.data() + text.size(), value);
  if (error != std::errc() || *end) throw std::runtime_error("'" + text + "' isn't a whole number");
  return value;
}

int main(int count, char **args) try {
  // A patch is four numbers, so any that are left over are the spot size, and then the feather.
  const int left_over = (count - 7) % 4, first_patch = 7 + left_over;
  if (count < 11 || left_over > 2) {
    std::fputs("usage: retouch IN.ppm MASK.pgm OUT.ppm STRENGTH LIMIT RADIUS [SPOT_SIZE [FEATHER]]"
               " (X Y WIDTH HEIGHT)...\n",
               stderr);
    return 2;
  }

  gentleskin_Settings settings{.strength = number(args[4]), .limit = number(args[5]), .radius = number(args[6]),
                               .spot_size = left_over >= 1 ? number(args[7]) : 0,
                               .feather = left_over >= 2 ? number(args[8]) : 0};
  std::vector<gentleskin_Patch> patches;
  for (int i = first_patch; i < count; i += 4)
    patches.push_back({.x = number(args[i]), .y = number(args[i + 1]),
                       .width = number(args[i + 2]), .height = number(args[i + 3])});

  Image picture = read_image(args[1], 3);
  auto boxes = retouch(picture, read_image(args[2], 1), patches, settings);
  write_image(args[3], picture);
  for (auto box : boxes) std::cout << box.x << ' ' << box.y << ' ' << box.width << ' ' << box.height << '\n';
} catch (const std::exception &error) {
  std::fprintf(stderr, "retouch: %s\n", error.what());
  return 1;
}
