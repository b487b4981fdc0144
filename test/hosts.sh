#!/bin/sh
# Builds the library for C++, and runs its callers. It runs in the package's folder.
set -eu

# The examples in README.md run as they're shown, and the first of them builds the library.
blocks() { sed -n "/^\`\`\`$1\$/,/^\`\`\`\$/p" README.md | grep -v '^```'; }
mkdir -p dist
blocks cpp > dist/example.cpp
blocks sh > dist/readme.sh
sh -eu dist/readme.sh > dist/readme.txt
test "$(grep -cxE '[0-9]+ [0-9]+ [0-9]+ [0-9]+' dist/readme.txt)" = 24
grep -qxF "It prints \`$(tail -n 1 dist/readme.txt)\`" README.md

for program in draw retouch test; do
  c++ -std=c++20 -O2 -Wall -Wextra -Idist/c hosts/cpp/$program.cpp dist/c/libgentleskin.a -pthread -o dist/$program
done

cd dist
./test

./draw tan before.ppm mask.pgm
./retouch before.ppm mask.pgm after.ppm 0 30 70 290 230 20 20
cmp before.ppm after.ppm

./retouch before.ppm mask.pgm after.ppm 90 30 70 290 230 20 20
if cmp -s before.ppm after.ppm; then echo "the demo changed nothing"; exit 1; fi

./retouch before.ppm mask.pgm healed.ppm 90 30 70 0 290 230 20 20 > boxes.txt
cmp after.ppm healed.ppm
test ! -s boxes.txt

./retouch before.ppm mask.pgm healed.ppm 90 30 70 14 290 230 20 20 > boxes.txt
if cmp -s after.ppm healed.ppm; then echo "the demo healed nothing"; exit 1; fi
test "$(grep -cxE '[0-9]+ [0-9]+ [0-9]+ [0-9]+' boxes.txt)" = 24

./retouch before.ppm mask.pgm eased.ppm 90 30 70 14 0 290 230 20 20 | cmp - boxes.txt
cmp healed.ppm eased.ppm
./retouch before.ppm mask.pgm eased.ppm 90 30 70 14 60 290 230 20 20 | cmp - boxes.txt
if cmp -s healed.ppm eased.ppm; then echo "the feather held nothing back"; exit 1; fi

status=0
./retouch before.ppm mask.pgm after.ppm 90 30 70 14 60 1 290 230 20 20 2> error.txt || status=$?
test $status = 2

status=0
./retouch before.ppm mask.pgm after.ppm 90 30 70 201 290 230 20 20 2> error.txt || status=$?
test $status = 1
grep -qx "retouch: the spot size has to be from 0 to 200" error.txt

status=0
./retouch before.ppm mask.pgm after.ppm 90 30 70 590 230 20 20 2> error.txt || status=$?
test $status = 1
grep -qx "retouch: a patch is empty or outside the picture" error.txt

printf 'P6 1 1 255\n\377\366\344' > blown.ppm
printf 'P5 1 1 255\n\0' > open.pgm
status=0
./retouch blown.ppm open.pgm after.ppm 90 30 70 0 0 1 1 2> error.txt || status=$?
test $status = 1
grep -qx "retouch: the sampled skin is blown out, so sample somewhere less bright" error.txt

status=0
./retouch blown.ppm open.pgm after.ppm 90 30 70 14 200 0 0 1 1 2> error.txt || status=$?
test $status = 1
grep -qx "retouch: the sampled skin is blown out, so sample somewhere less bright" error.txt

status=0
./retouch blown.ppm open.pgm after.ppm 90 30 70 14 201 0 0 1 1 2> error.txt || status=$?
test $status = 1
grep -qx "retouch: the feather has to be from 0 to 200" error.txt
