#pragma once

#include <cstdio>
#include <cstdlib>

#include "photons.hpp"

#define EXPECT(condition)                                                \
  do {                                                                   \
    if (!(condition)) {                                                  \
      std::printf("%s:%d: FAILED: %s\n", __FILE__, __LINE__, #condition); \
      std::exit(1);                                                      \
    }                                                                    \
  } while (false)

template <typename Call>
bool throws(Call call) {
  try {
    call();
  } catch (const photons::Error &) {
    return true;
  }
  return false;
}
