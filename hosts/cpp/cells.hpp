// The sample that the demo scans.
#pragma once

#include "microscope.hpp"

// Each cell has a bright rim, and a nucleus that glows for longer.
inline Glow cells(double x, double y) {
  struct Cell { double x, y, radius; };
  for (Cell cell : {Cell{0.28, 0.3, 0.22}, {0.74, 0.42, 0.2}, {0.42, 0.77, 0.19}, {0.93, 0.88, 0.16}}) {
    double dx = (x - cell.x) / cell.radius, dy = (y - cell.y) / cell.radius;
    double distance = std::sqrt(dx * dx + dy * dy);
    if (distance < 0.4) return {0.6, 3400};
    if (distance < 0.9) return {0.3, 2200};
    if (distance < 1.0) return {0.7, 1200};
  }

  return {0.01, 1000};
}
