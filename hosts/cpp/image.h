// A picture or a mask in memory, and its binary PPM or PGM file. An editor has its own.
#pragma once

#include <cstdint>
#include <fstream>
#include <iterator>
#include <limits>
#include <stdexcept>
#include <string>
#include <vector>

struct Image {
  int width = 0, height = 0;
  int channels = 3;  // 3 for RGB, or 1 for a mask.
  std::vector<uint8_t> bytes;
};

inline const char *magic_for(int channels) { return channels == 3 ? "P6" : "P5"; }

inline int read_header_number(std::istream &file) {
  while ((file >> std::ws).peek() == '#') file.ignore(std::numeric_limits<std::streamsize>::max(), '\n');
  int number = 0;
  file >> number;
  return number;
}

inline Image read_image(const std::string &path, int channels) {
  std::ifstream file(path, std::ios::binary);
  if (!file) throw std::runtime_error("can't open " + path);

  std::string magic;
  file >> magic;
  Image image{read_header_number(file), read_header_number(file), channels, {}};
  int max_level = read_header_number(file);
  if (!file || magic != magic_for(channels) || max_level != 255 || image.width < 1 || image.height < 1)
    throw std::runtime_error(path + " isn't an 8-bit " + magic_for(channels) + " file");

  file.get();
  image.bytes.assign(std::istreambuf_iterator<char>(file), {});
  if (image.bytes.size() != size_t(image.width) * image.height * channels)
    throw std::runtime_error(path + " has the wrong size");
  return image;
}

inline void write_image(const std::string &path, const Image &image) {
  std::ofstream file(path, std::ios::binary);
  file << magic_for(image.channels) << '\n' << image.width << ' ' << image.height << "\n255\n";
  file.write(reinterpret_cast<const char *>(image.bytes.data()), std::streamsize(image.bytes.size()));
  file.close();
  if (!file) throw std::runtime_error("can't write " + path);
}
