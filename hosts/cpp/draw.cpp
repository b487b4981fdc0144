// Writes a drawn portrait and its mask, to try the library on.
#include <cstdio>
#include <map>

#include "portrait.h"

int main(int count, char **args) try {
  const std::map<std::string, Tint> skins{{"pale", pale_skin}, {"tan", tan_skin}, {"dark", dark_skin}};
  if (count != 4 || !skins.contains(args[1])) {
    std::fputs("usage: draw pale|tan|dark PICTURE.ppm MASK.pgm\n", stderr);
    return 2;
  }

  Portrait portrait = draw_portrait(600, 700, skins.at(args[1]));
  add_spots(portrait.picture, 24, 9);
  write_image(args[2], portrait.picture);
  write_image(args[3], portrait.mask);
} catch (const std::exception &error) {
  std::fprintf(stderr, "draw: %s\n", error.what());
  return 1;
}
