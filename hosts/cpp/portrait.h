// Draws a sleeping newborn, at any size, for the demo and the tests. Places are in units of the
// picture's height, from its middle.
#pragma once

#include <algorithm>
#include <array>
#include <cmath>
#include <random>

#include "image.h"

using Tint = std::array<float, 3>;

inline constexpr Tint pale_skin{238, 200, 182}, tan_skin{205, 155, 125}, dark_skin{112, 74, 56};

struct Portrait {
  Image picture, mask;
};

namespace drawing {

// Is 1 up to `inner`, and falls smoothly to 0 at `outer`.
inline float fade(float distance, float inner, float outer) {
  float t = std::clamp((outer - distance) / (outer - inner), 0.f, 1.f);
  return t * t * (3 - 2 * t);
}

inline float length(float x, float y) { return std::sqrt(x * x + y * y); }

inline void filter(Tint &color, Tint gain, float amount) {
  for (int c = 0; c < 3; c++) color[c] *= 1 + (gain[c] - 1) * amount;
}

// How much a stroke along a parabola covers a point that's given from the parabola's vertex.
inline float stroke(float x, float y, float bend, float half_length, float half_width) {
  return fade(std::abs(y - bend * x * x), 0, half_width) * fade(std::abs(x), half_length * .7f, half_length);
}

inline float flush(float x, float y) {
  static constexpr float spots[][3] = {{-.17f, .09f, .055f}, {-.12f, .15f, .03f}, {.16f, .11f, .06f},
                                       {.21f, .03f, .025f},  {-.10f, -.2f, .04f}, {-.02f, -.25f, .025f},
                                       {.01f, .05f, .025f},  {.05f, .29f, .035f}, {-.22f, -.1f, .02f}};
  float amount = 0;
  for (auto [spot_x, spot_y, radius] : spots)
    amount = std::max(amount, fade(length(x - spot_x, y - spot_y), radius * .4f, radius * 1.3f));
  return amount == 0 ? 0 : amount * (.85f + .15f * std::sin(70 * x + 2 * std::sin(50 * y)));
}

inline float from_birthmark(float x, float y) { return length(x - .12f, (y + .21f) * 1.3f); }

inline Tint face(Tint color, float x, float y, bool has_blotches) {
  const Tint shade{.55f, .52f, .51f}, crease{.72f, .63f, .62f}, blood{.985f, .85f, .89f};
  filter(color, shade, 1 - fade(length(x + .08f, y + .06f), .15f, .55f));
  if (has_blotches) filter(color, blood, flush(x, y));
  filter(color, blood, fade(from_birthmark(x, y), .03f, .04f));

  float eye_x = std::abs(x) - .125f, below_lid = y + .03f + 4 * eye_x * eye_x;
  filter(color, crease, stroke(eye_x, y + .075f, 3, .07f, .004f));
  filter(color, crease, stroke(eye_x, y - .02f, -3, .06f, .004f));
  filter(color, crease, stroke(x, y - .095f, -9, .045f, .006f));
  filter(color, crease, stroke(x, y - .255f, 3, .06f, .005f));
  filter(color, {.9f, .58f, .66f}, fade(length(x * .4f, y - .185f), .02f, .026f));
  filter(color, {.4f, .3f, .3f}, stroke(x, y - .187f, -1, .06f, .004f));

  float lashes = stroke(eye_x, y + .03f, -4, .075f, .005f);
  if (below_lid > 0 && below_lid < .022f && std::abs(eye_x) < .06f)
    lashes = std::max(lashes, fade(std::abs(std::sin(330 * eye_x * (1 - 6 * below_lid))), .2f, .6f));
  filter(color, {.14f, .13f, .13f}, lashes);
  return color;
}

}  // namespace drawing

// The blotches and the birthmark have the same color, and only the mask tells them apart.
inline Portrait draw_portrait(int width, int height, Tint skin, bool has_blotches = true) {
  using namespace drawing;
  Portrait portrait{{width, height, 3, {}}, {width, height, 1, {}}};
  std::minstd_rand random;
  auto grain = [&] { return float(random() % 1001) / 500 - 1; };

  for (int row = 0; row < height; row++) {
    for (int column = 0; column < width; column++) {
      float x = (column - width / 2.f) / height, y = (row - height / 2.f) / height;
      Tint color = x + y < .2f ? Tint{236, 236, 240} : Tint{240, 178, 200};
      filter(color, {.9f, .9f, .9f}, std::abs(std::sin(90 * x) * std::sin(90 * y)));
      if (float cover = fade(length(x / .33f, y / .39f), .995f, 1.005f); cover > 0) {
        Tint head = face(skin, x, y, has_blotches);
        for (int c = 0; c < 3; c++) color[c] += (head[c] - color[c]) * cover;
      }

      float pores = 1 + .025f * grain();
      for (float level : color)
        portrait.picture.bytes.push_back(uint8_t(std::clamp(level * pores + 1.5f * grain(), 0.f, 255.f)));
      portrait.mask.bytes.push_back(from_birthmark(x, y) < .045f ? 255 : 0);
    }
  }
  return portrait;
}

struct Spot {
  int x, y;
};

// Draws soft spots that are this wide at half their depth, on the forehead and the cheeks.
inline std::vector<Spot> add_spots(Image &picture, int count, float width) {
  using namespace drawing;
  std::vector<Spot> places, spots;
  for (float y = -.33f; y < .33f; y += .031f) {
    for (float x = -.279f; x < .28f; x += .031f) {
      bool is_on_eye = y > -.095f && y < .04f && std::abs(std::abs(x) - .125f) < .09f;
      bool is_on_mouth = y > .06f && y < .285f && std::abs(x) < .08f;
      if (is_on_eye || is_on_mouth || from_birthmark(x, y) < .07f || length(x / .33f, y / .39f) > .93f) continue;
      places.push_back({int(picture.width / 2 + x * picture.height), int(picture.height * (.5f + y))});
    }
  }

  for (int i = 0; i < count; i++) spots.push_back(places[i * places.size() / count]);
  for (Spot spot : spots) {
    for (int y = spot.y - width; y <= spot.y + width; y++) {
      for (int x = spot.x - width; x <= spot.x + width; x++) {
        uint8_t *pixel = &picture.bytes[3 * (size_t(y) * picture.width + x)];
        Tint color{float(pixel[0]), float(pixel[1]), float(pixel[2])};
        filter(color, {.93f, .7f, .73f}, fade(length(x - spot.x, y - spot.y), width * .3f, width * .7f));
        for (int c = 0; c < 3; c++) pixel[c] = uint8_t(std::lround(color[c]));
      }
    }
  }
  return spots;
}
