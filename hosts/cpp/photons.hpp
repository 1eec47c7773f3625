// C++20 classes over the generated C interface. They free what they own, and throw photons::Error
// where the C call would abort. Use each object from one thread at a time.
#pragma once

#include <cstdint>
#include <memory>
#include <optional>
#include <span>
#include <stdexcept>
#include <vector>

// The C types are hidden otherwise, and GCC warns about each class that holds one.
#ifndef STET_HIDES_NOTHING
#define STET_HIDES_NOTHING
#endif
#include "photons.h"
#include "view.hpp"

namespace photons {

using Pixel = photons_Pixel;
using Tally = photons_Tally;

// This repeats photons_Scan, since a C struct can't give the lag a default.
struct Scan {
  int64_t width, height;
  photons_Motion motion;
  bool is_bidirectional;
  int64_t min_line_ticks, max_line_ticks, max_turnaround_ticks;
  int64_t lag_ticks = 0;
};

// A setting was out of range, memory ran out, or the library met a bug of its own.
struct Error : std::runtime_error {
  using std::runtime_error::runtime_error;
};

inline photons_Motion linear() { return {.kind = photons_Motion_linear, .sine = 0}; }
inline photons_Motion sine(double fill) { return {.kind = photons_Motion_sine, .sine = fill}; }

namespace detail {

inline void check(photons_TryStatus status) {
  if (status != photons_RETURNED) throw Error(photons_stopped());
}

inline photons_Scan c_scan(const Scan &scan) {
  return {
      .width = scan.width,
      .height = scan.height,
      .motion = scan.motion,
      .is_bidirectional = scan.is_bidirectional,
      .min_line_ticks = scan.min_line_ticks,
      .max_line_ticks = scan.max_line_ticks,
      .max_turnaround_ticks = scan.max_turnaround_ticks,
      .lag_ticks = scan.lag_ticks,
  };
}

template <typename T>
T *usable(T *value) {
  if (!value) throw Error("this object was moved, or lost in an earlier error");
  return value;
}

// Owns a value that the library made.
template <typename T, void (*drop)(T *)>
class Owned {
 public:
  template <typename Call>
  explicit Owned(Call make) {
    auto made = std::make_unique<T>();
    check(make(made.get()));
    value_.reset(made.release());
  }

  const T *get() const { return usable(value_.get()); }

  // A call that stops may leave the value half edited, so it can't be used or freed after that.
  template <typename Call>
  photons_TryStatus edit(Call call) {
    photons_TryStatus status = call(const_cast<T *>(get()));
    if (status != photons_RETURNED) delete value_.release();
    return status;
  }

 private:
  struct Drop {
    void operator()(T *value) const {
      drop(value);
      delete value;
    }
  };

  std::unique_ptr<T, Drop> value_;
};

inline void drop(photons_Frame *value) { photons_drop_Frame(value); }
inline void drop(photons_FrameList *value) { photons_drop_FrameList(value); }
inline void drop(photons_Builder *value) { photons_drop_Builder(value); }
inline void drop(photons_Accumulator *value) { photons_drop_Accumulator(value); }
inline void drop(photons_LagMeter *value) { photons_drop_LagMeter(value); }

}  // namespace detail

// Pass a Frame or a Line for these, as you would for a const reference. view.hpp says why they're
// needed.
using FrameRef = detail::Ref<Frame, Line>;
using LineRef = detail::Ref<Line, Pixel>;

// One row of a frame. Its times count laser pulses since the device's clock started.
class Line {
 public:
  int64_t row, start_time, end_time;

 private:
  friend class Frame;
  friend LineRef;
  friend View<Pixel> pixels(LineRef);

  explicit Line(std::shared_ptr<const photons_Line> line)
      : row(line->row),
        start_time(line->start_time),
        end_time(line->end_time),
        data_(std::move(line)) {}

  std::shared_ptr<const photons_Line> data_;
};

// One pass over the sample. A Frame or a Line can be copied and kept. Those from one call share
// their memory, which is freed with the last of them.
class Frame {
 public:
  const photons_Frame *c_frame() const { return detail::usable(data_.get())->c_frame.get(); }

 private:
  friend class Builder;
  friend FrameRef;
  friend View<Line> lines(FrameRef);
  friend Frame binned(const Frame &, int64_t);

  struct Data {
    std::shared_ptr<const photons_Frame> c_frame;
    std::vector<Line> lines;
  };

  explicit Frame(std::shared_ptr<const photons_Frame> frame) {
    photons_LineSlice whole = photons_Frame_whole_lines(frame.get());
    std::vector<Line> list;
    list.reserve(whole.size);
    for (const auto &line : std::span(whole.data, whole.size)) list.push_back(Line({frame, &line}));
    data_ = std::make_shared<Data>(Data{std::move(frame), std::move(list)});
  }

  std::shared_ptr<const Data> data_;
};

using Frames = std::vector<Frame>;

inline bool is_flagged(const Frame &frame) { return photons_Frame_is_flagged(frame.c_frame()); }

inline int64_t scanner_counter(const Frame &frame) {
  return photons_Frame_scanner_counter(frame.c_frame());
}

inline int64_t start_time(const Frame &frame) {
  return photons_Frame_first_marker_time(frame.c_frame());
}

// Returns the lines that arrived whole, from top to bottom.
inline View<Line> lines(FrameRef frame) {
  return frame.lend(frame->data_ ? frame->data_->lines : std::span<const Line>());
}

// Returns the pixels, from left to right.
inline View<Pixel> pixels(LineRef line) {
  const photons_PixelList &list = detail::usable(line->data_.get())->pixels;
  return line.lend({list.data, list.size});
}

// Returns a new frame, in which each block of `factor` by `factor` pixels is one pixel. It throws
// unless the factor is at least 1 and divides both the width and the height.
[[nodiscard]] inline Frame binned(const Frame &frame, int64_t factor) {
  auto owner = std::make_shared<detail::Owned<photons_Frame, detail::drop>>([&](auto *made) {
    return photons_try_Frame_binned(nullptr, frame.c_frame(), factor, made);
  });
  return Frame({owner, owner->get()});
}

class Builder {
 public:
  explicit Builder(const Scan &scan)
      : builder_([&](auto *made) {
          photons_Scan settings = detail::c_scan(scan);
          return photons_try_Builder_new(nullptr, &settings, made);
        }) {}

  [[nodiscard]] Frames push(std::span<const uint32_t> records) {
    return frames_from([&](auto *frames) {
      return builder_.edit([&](auto *self) {
        return photons_try_Builder_push(nullptr, self, {records.data(), records.size()}, frames);
      });
    });
  }

  [[nodiscard]] Frames finish() {
    return frames_from([&](auto *frames) {
      return builder_.edit(
          [&](auto *self) { return photons_try_Builder_finish(nullptr, self, frames); });
    });
  }

  // Whether a marker has arrived and has yet to take effect. `finish` would drop it.
  bool holds_marker() const { return photons_Builder_holds_marker(builder_.get()); }

  Tally tally() const { return photons_Builder_tally(builder_.get()); }

 private:
  template <typename Call>
  static Frames frames_from(Call make) {
    auto list = std::make_shared<detail::Owned<photons_FrameList, detail::drop>>(make);
    Frames frames;
    for (const auto &frame : std::span(list->get()->data, list->get()->size)) {
      frames.push_back(Frame({list, &frame}));
    }
    return frames;
  }

  detail::Owned<photons_Builder, detail::drop> builder_;
};

class Accumulator {
 public:
  Accumulator(int64_t width, int64_t height)
      : sum_(std::make_shared<Sum>([&](auto *made) {
          return photons_try_Accumulator_new(nullptr, width, height, made);
        })) {}

  // It can't be copied, since the two would share one sum.
  Accumulator(Accumulator &&) = default;
  Accumulator &operator=(Accumulator &&) = default;

  // Returns false, and adds nothing, if the frame is flagged.
  bool add(const Frame &frame) {
    photons_NothingOrRefusal result;
    detail::check(sum().edit([&](auto *self) {
      return photons_try_Accumulator_add(nullptr, self, frame.c_frame(), &result);
    }));

    if (result.kind == photons_NothingOrRefusal_ok) return true;
    if (result.failed == photons_Refusal_flagged) return false;
    throw Error("the frame's size isn't the accumulator's");
  }

  // A later `add` changes these pixels in place.
  View<Pixel> row(int64_t y) const {
    photons_PixelSlice slice;
    detail::check(photons_try_Accumulator_row(nullptr, sum().get(), y, &slice));
    return {{slice.data, slice.size}, sum_};
  }

  int64_t frame_count() const { return photons_Accumulator_frame_count(sum().get()); }

 private:
  using Sum = detail::Owned<photons_Accumulator, detail::drop>;

  Sum &sum() const { return *detail::usable(sum_.get()); }

  // This is shared with the views of its rows.
  std::shared_ptr<Sum> sum_;
};

// Measures the mirror's lag from frames that were built with one set of settings.
class LagMeter {
 public:
  explicit LagMeter(const Scan &scan)
      : meter_([&](auto *made) {
          photons_Scan settings = detail::c_scan(scan);
          return photons_try_LagMeter_new(nullptr, &settings, made);
        }) {}

  // Returns false, and adds nothing, if the frame is flagged.
  bool add(const Frame &frame) {
    photons_NothingOrMeterRefusal result;
    detail::check(meter_.edit([&](auto *self) {
      return photons_try_LagMeter_add(nullptr, self, frame.c_frame(), &result);
    }));

    if (result.kind == photons_NothingOrMeterRefusal_ok) return true;
    if (result.failed == photons_MeterRefusal_flagged) return false;
    throw Error("the frame's settings aren't the meter's");
  }

  // The `lag_ticks` to set. It's absent unless the rows of a two-way scan clearly share features.
  std::optional<int64_t> best_lag() const {
    photons_IntOrNone lag;
    detail::check(photons_try_LagMeter_best_lag(nullptr, meter_.get(), &lag));
    return lag.is_some ? std::optional(lag.value) : std::nullopt;
  }

 private:
  detail::Owned<photons_LagMeter, detail::drop> meter_;
};

}  // namespace photons
