// C++20 classes over the generated C interface. They free what they own, and throw photons::Error
// where the C call would abort. Use each object from one thread at a time.
#pragma once

#include <cstdint>
#include <memory>
#include <span>
#include <stdexcept>

// The C types are hidden otherwise, and GCC warns about each class that holds one.
#ifndef STET_HIDES_NOTHING
#define STET_HIDES_NOTHING
#endif
#include "photons.h"

namespace photons {

using Scan = photons_Scan;
using Pixel = photons_Pixel;
using Line = photons_Line;
using Tally = photons_Tally;
using Frame = photons_Frame;

// A setting was out of range, memory ran out, or the library met a bug of its own.
struct Error : std::runtime_error {
  using std::runtime_error::runtime_error;
};

inline photons_Motion linear() { return {.kind = photons_Motion_linear, .sine = 0}; }
inline photons_Motion sine(double fill) { return {.kind = photons_Motion_sine, .sine = fill}; }

inline bool is_flagged(const Frame &frame) { return photons_Frame_is_flagged(&frame); }
inline int64_t scanner_counter(const Frame &frame) { return photons_Frame_scanner_counter(&frame); }
inline int64_t start_time(const Frame &frame) { return photons_Frame_first_marker_time(&frame); }

inline std::span<const Line> lines(const Frame &frame) {
  photons_LineSlice slice = photons_Frame_whole_lines(&frame);
  return {slice.data, slice.size};
}

inline std::span<const Pixel> pixels(const Line &line) {
  return {line.pixels.data, line.pixels.size};
}

namespace detail {

inline void check(photons_TryStatus status) {
  if (status != photons_RETURNED) throw Error(photons_stopped());
}

// Owns a value that the library made.
template <typename T, void (*drop)(T *)>
class Owned {
 public:
  template <typename Call>
  explicit Owned(Call make) {
    auto made = std::make_unique<T>();
    check(make(made.get()));
    value_.reset(made.release());
  }

  const T *get() const {
    if (!value_) throw Error("this object was moved, or lost in an earlier error");
    return value_.get();
  }

  // A call that stops may leave the value half edited, so it can't be used or freed after that.
  template <typename Call>
  photons_TryStatus edit(Call call) {
    photons_TryStatus status = call(const_cast<T *>(get()));
    if (status != photons_RETURNED) delete value_.release();
    return status;
  }

 private:
  struct Drop {
    void operator()(T *value) const {
      drop(value);
      delete value;
    }
  };

  std::unique_ptr<T, Drop> value_;
};

inline void drop(photons_FrameList *value) { photons_drop_FrameList(value); }
inline void drop(photons_Builder *value) { photons_drop_Builder(value); }
inline void drop(photons_Accumulator *value) { photons_drop_Accumulator(value); }

}  // namespace detail

// The frames that one call finished. They, and their lines and pixels, live as long as this does.
class Frames {
 public:
  const Frame *begin() const { return list_.get()->data; }
  const Frame *end() const { return begin() + size(); }
  size_t size() const { return list_.get()->size; }

 private:
  friend class Builder;
  template <typename Call>
  explicit Frames(Call make) : list_(make) {}

  detail::Owned<photons_FrameList, detail::drop> list_;
};

class Builder {
 public:
  explicit Builder(const Scan &scan)
      : builder_([&](auto *made) { return photons_try_Builder_new(nullptr, &scan, made); }) {}

  [[nodiscard]] Frames push(std::span<const uint32_t> records) {
    return Frames([&](auto *frames) {
      return builder_.edit([&](auto *self) {
        return photons_try_Builder_push(nullptr, self, {records.data(), records.size()}, frames);
      });
    });
  }

  [[nodiscard]] Frames finish() {
    return Frames([&](auto *frames) {
      return builder_.edit(
          [&](auto *self) { return photons_try_Builder_finish(nullptr, self, frames); });
    });
  }

  Tally tally() const { return photons_Builder_tally(builder_.get()); }

 private:
  detail::Owned<photons_Builder, detail::drop> builder_;
};

class Accumulator {
 public:
  Accumulator(int64_t width, int64_t height)
      : sum_([&](auto *made) {
          return photons_try_Accumulator_new(nullptr, width, height, made);
        }) {}

  // Returns false, and adds nothing, if the frame is flagged.
  bool add(const Frame &frame) {
    photons_NothingOrRefusal result;
    detail::check(sum_.edit(
        [&](auto *self) { return photons_try_Accumulator_add(nullptr, self, &frame, &result); }));

    if (result.kind == photons_NothingOrRefusal_ok) return true;
    if (result.failed == photons_Refusal_flagged) return false;
    throw Error("the frame's size isn't the accumulator's");
  }

  // The pixels are valid until the next `add`.
  std::span<const Pixel> row(int64_t y) const {
    photons_PixelSlice slice;
    detail::check(photons_try_Accumulator_row(nullptr, sum_.get(), y, &slice));
    return {slice.data, slice.size};
  }

  int64_t frame_count() const { return photons_Accumulator_frame_count(sum_.get()); }

 private:
  detail::Owned<photons_Accumulator, detail::drop> sum_;
};

}  // namespace photons
