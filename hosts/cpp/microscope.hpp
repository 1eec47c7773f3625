// Stands in for the device: an 80 MHz laser, swept both ways by an 8 kHz resonant mirror. It follows
// the mirror pulse by pulse, and shares no arithmetic with the library.
#pragma once

#include <algorithm>
#include <cmath>
#include <functional>
#include <numbers>
#include <random>
#include <vector>

#include "photons.hpp"
#include "records.hpp"

// How a point of the sample answers one laser pulse.
struct Glow {
  double chance;
  double lifetime_ps;
};

class Microscope {
 public:
  // The image runs from 0 to 1 in x and y, and the mirror overshoots it in x.
  using Sample = std::function<Glow(double x, double y)>;

  static constexpr int ticks_per_sweep = 5000;
  // With no lag, the markers come this long after and before the mirror's turning points.
  static constexpr int margin = 600;

  // The mirror really runs `lag` ticks behind its markers.
  Microscope(int width, int height, Sample sample, int lag = 0)
      : width_(width), height_(height), lag_(lag), sample_(std::move(sample)) {
    for (int tick = 0; tick < ticks_per_sweep; tick++) {
      positions_.push_back(0.5 + swing(tick + 0.5) / fill() / 2);
    }
  }

  photons::Scan scan(int64_t lag_ticks = 0) const {
    return {
        .width = width_,
        .height = height_,
        .motion = photons::sine(fill()),
        .is_bidirectional = true,
        .min_line_ticks = 3700,
        .max_line_ticks = 3900,
        .max_turnaround_ticks = 1300,
        .lag_ticks = lag_ticks,
    };
  }

  // Returns the records of the next frame, without the start marker of `lost_row`.
  std::vector<uint32_t> read_frame(int lost_row = -1) {
    std::vector<uint32_t> out;
    for (int row = 0; row < height_; row++) {
      for (int at = 0; at < ticks_per_sweep; at++) {
        if (at == margin && row != lost_row) out.push_back(records::line_start(tick_, frame_, row));
        if (at == ticks_per_sweep - margin) out.push_back(records::line_end(tick_, frame_, row));

        fire(glow_at(row * ticks_per_sweep + at - lag_), out);
      }
    }

    frame_++;
    ticks_stopped_ = 0;
    return out;
  }

  // Returns the records until the next overflow, with the scanner stopped and the laser still on.
  // A lagging mirror goes on sweeping until it has caught up.
  std::vector<uint32_t> read_stopped() {
    std::vector<uint32_t> out;
    do {
      fire(ticks_stopped_ < lag_ ? glow_at(ticks_stopped_ - lag_) : Glow{0, 0}, out);
      ticks_stopped_++;
    } while (tick_ != 0);
    return out;
  }

 private:
  static double swing(double tick) { return -std::cos(std::numbers::pi * tick / ticks_per_sweep); }
  static double fill() { return -swing(margin); }

  // Returns what the laser is on, this long after the mirror begins a frame.
  Glow glow_at(int ticks) const {
    int period = height_ * ticks_per_sweep, within = (ticks % period + period) % period;
    int row = within / ticks_per_sweep, at = within % ticks_per_sweep;
    return sample_(row % 2 == 0 ? positions_[at] : 1 - positions_[at], (row + 0.5) / height_);
  }

  // Sends one laser pulse, and moves the clock on.
  void fire(Glow glow, std::vector<uint32_t> &out) {
    if (uniform() < glow.chance) out.push_back(records::photon(tick_, delay(glow)));

    tick_ = (tick_ + 1) % records::ticks_per_overflow;
    if (tick_ == 0) out.push_back(records::overflow);
  }

  double uniform() { return (random_() >> 11) * 0x1p-53; }

  // The timer stops at its largest value.
  uint16_t delay(Glow glow) {
    return std::min(-glow.lifetime_ps * std::log(1 - uniform()), 65535.0);
  }

  int width_, height_, lag_;
  Sample sample_;
  std::vector<double> positions_;
  std::mt19937_64 random_{1};
  uint32_t tick_ = 0, frame_ = 0;
  int ticks_stopped_ = 0;
};
