#!/bin/sh
# Builds the library for C++, and runs the programs in hosts/cpp/ and README.md's example. It runs in
# the package's folder.
set -eu

stet build --lib c photons.stet -o dist/c
for part in rt try; do cc -O2 -c dist/c/photons_$part.c -o dist/c/$part.o; done

compile() {
  c++ -std=c++20 -O2 -Wall -Wextra -Werror -Idist/c -Ihosts/cpp "$1" \
    dist/c/rt.o dist/c/try.o dist/c/libphotons.a -pthread -o "dist/$(basename "$1" .cpp)"
}

for source in hosts/cpp/test_*.cpp; do
  compile "$source"
  "dist/$(basename "$source" .cpp)"
done

# Prints README.md's first block in a language.
readme_block() {
  awk -v fence='```'"$1" 'inside && $0 == "```" { exit } inside; $0 == fence { inside = 1 }' README.md
}

readme_block cpp > dist/example.cpp
compile dist/example.cpp
dist/example > dist/example.txt
readme_block text | diff - dist/example.txt

compile hosts/cpp/acquire.cpp
dist/acquire dist/cells.ppm > dist/acquire.txt
diff - dist/acquire.txt <<END
The mirror lags by 40 ticks.
Frame 5 is flagged: it has 255 of 256 lines.
Accumulated 11 frames.
  2302335 photons received
  2106979 in pixels
   194229 in turnarounds
     1110 beside a missing marker
        0 in lines with bad timing
       17 outside the scan
END
[ "$(cksum < dist/cells.ppm)" = '2790152744 196623' ] || { echo "The demo's picture has changed."; exit 1; }
