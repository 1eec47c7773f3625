// Packs records as the device does.
#pragma once

#include <cstdint>

namespace records {

constexpr uint32_t ticks_per_overflow = 1 << 14;
constexpr uint32_t overflow = 3u << 30;

constexpr uint32_t photon(uint32_t tick, uint16_t delay) { return uint32_t{delay} << 14 | tick; }

constexpr uint32_t line_start(uint32_t tick, uint32_t frame, uint32_t row) {
  return 1u << 30 | frame % 16 << 26 | row << 14 | tick;
}

constexpr uint32_t line_end(uint32_t tick, uint32_t frame, uint32_t row) {
  return 2u << 30 | frame % 16 << 26 | row << 14 | tick;
}

}  // namespace records
