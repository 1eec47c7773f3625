// Ranges that keep their memory alive, and are as quick to make and read as spans.
//
// A view's source may have no name, and then lasts only to the end of the statement. So a view has
// to be an owner of the memory. But copying a shared_ptr is slow, and `pixels(line)[x]` makes a view
// for each pixel. So a view begins by borrowing from the argument that it's made from, a Ref:
// - If the view is destroyed first, as it is in `pixels(line)[x]`, it never becomes an owner.
// - If the Ref is destroyed first, at the end of the statement, it makes the view an owner.
// - A copy of a view is always an owner.
#pragma once

#include <memory>
#include <ranges>
#include <span>
#include <type_traits>
#include <utility>

namespace photons {

class Frame;
class Line;

template <typename T>
class View;

namespace detail {

// A parameter that takes whatever a `const Source &` would, for a function that returns a View<T>.
// The call makes the Ref after the source, so it's destroyed while the source is still there.
template <typename Source, typename T>
class Ref {
 public:
  Ref(const Source &source) : source_(source) {}
  Ref(const Ref &) = delete;

  // Unless this is inlined, even where a call throws, a loop has to keep each Ref in memory.
  [[gnu::always_inline]] ~Ref() {
    if (borrower_) borrower_->own(owner());
  }

  const Source *operator->() const { return &source_; }

  // Returns a view of items that the source's `data_` keeps alive. A Ref can lend only once.
  View<T> lend(std::span<const T> items) { return View<T>(items, this); }

 private:
  friend View<T>;

  const auto &owner() const { return source_.data_; }

  const Source &source_;
  const View<T> *borrower_ = nullptr;
};

}  // namespace detail

// Lines or pixels, which are read as a std::span's are.
template <typename T>
class View : public std::ranges::view_interface<View<T>> {
 public:
  View() = default;
  View(std::span<const T> items, std::shared_ptr<const void> owner)
      : items_(items), owner_(std::move(owner)) {}
  View(const View &other) : View(other.items_, other.owner()) {}
  ~View() { stop_borrowing(); }

  View &operator=(const View &other) {
    items_ = other.items_;
    own(other.owner());
    return *this;
  }

  auto begin() const { return items_.begin(); }
  auto end() const { return items_.end(); }
  auto rbegin() const { return items_.rbegin(); }
  auto rend() const { return items_.rend(); }
  size_t size() const { return items_.size(); }
  size_t size_bytes() const { return items_.size_bytes(); }

  View first(size_t count) const { return {items_.first(count), owner()}; }
  View last(size_t count) const { return {items_.last(count), owner()}; }
  View subspan(size_t offset, size_t count = std::dynamic_extent) const {
    return {items_.subspan(offset, count), owner()};
  }

 private:
  // Lines are borrowed from a frame, and pixels from a line.
  using Ref = detail::Ref<std::conditional_t<std::is_same_v<T, Line>, Frame, Line>, T>;
  friend Ref;

  View(std::span<const T> items, Ref *lender) : items_(items), lender_(lender) {
    lender->borrower_ = this;
  }

  std::shared_ptr<const void> owner() const { return lender_ ? lender_->owner() : owner_; }

  template <typename Data>
  void own(const std::shared_ptr<Data> &owner) const {
    owner_ = owner;
    stop_borrowing();
  }

  void stop_borrowing() const {
    if (lender_) std::exchange(lender_, nullptr)->borrower_ = nullptr;
  }

  std::span<const T> items_;
  // At most one of these is set. They're mutable since even a const view may become an owner.
  mutable std::shared_ptr<const void> owner_;
  mutable Ref *lender_ = nullptr;
};

}  // namespace photons
