// Ranges that keep their memory alive, and are as quick to make and read as spans.
//
// A view's source may have no name, and then lasts only to the end of the statement. So a view needs
// a share of the memory. But taking one is slow, and `pixels(line)[x]` makes a view for each pixel.
// So a view begins with a loan, which becomes a share only if the view outlasts its statement.
#pragma once

#include <memory>
#include <ranges>
#include <span>
#include <utility>

namespace photons {
namespace detail {

using Share = std::shared_ptr<const void>;

struct Loan {
  const Share &source;
  class Hold *borrower = nullptr;
};

// Either a share of some memory, or a loan of another's share. A copy is always a share.
class Hold {
 public:
  explicit Hold(Share share = {}) : share_(std::move(share)) {}
  explicit Hold(Loan &loan) : loan_(&loan) { loan.borrower = this; }
  Hold(const Hold &other) : share_(other.share()) {}
  ~Hold() { end_loan(); }

  Hold &operator=(const Hold &other) {
    become(other.share());
    return *this;
  }

  void become(const Share &share) const {
    share_ = share;
    end_loan();
  }

 private:
  const Share &share() const { return loan_ ? loan_->source : share_; }

  void end_loan() const {
    if (loan_) std::exchange(loan_, nullptr)->borrower = nullptr;
  }

  // A loan ends even if its view is const.
  mutable Share share_;
  mutable Loan *loan_ = nullptr;
};

// The parameter of a function that returns a view. The call makes it from the source, as a
// temporary. Those are destroyed in reverse order, so this ends while the source is still there.
template <typename Source>
struct Lent {
  Lent(const Source &lender) : source(lender), loan{lender.memory_} {}
  Lent(const Lent &) = delete;

  ~Lent() {
    if (loan.borrower) loan.borrower->become(loan.source);
  }

  const Source &source;
  Loan loan;
};

}  // namespace detail

// Lines or pixels, which are read as a std::span's are.
template <typename T>
class View : public std::ranges::view_interface<View<T>> {
 public:
  View() = default;

  // `memory` is a Share, a Loan or a Hold.
  template <typename Memory>
  View(std::span<const T> items, Memory &&memory) : items_(items), hold_(memory) {}

  auto begin() const { return items_.begin(); }
  auto end() const { return items_.end(); }
  auto rbegin() const { return items_.rbegin(); }
  auto rend() const { return items_.rend(); }
  size_t size() const { return items_.size(); }
  size_t size_bytes() const { return items_.size_bytes(); }

  View first(size_t count) const { return {items_.first(count), hold_}; }
  View last(size_t count) const { return {items_.last(count), hold_}; }
  View subspan(size_t offset, size_t count = std::dynamic_extent) const {
    return {items_.subspan(offset, count), hold_};
  }

 private:
  std::span<const T> items_;
  detail::Hold hold_;
};

}  // namespace photons
