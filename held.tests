// Reaches the limit on held markers.
import ./device { line_end }
import ./small_scan { frame_records, lagging, pictures }
import ./stopping { stop }

test "the 250,000th marker is held, and the next never arrived" {
  (strays, expected) =
    each((249_996, "whole, row 0: - - - -, row 1: - - - -"), (249_997, "flagged, row 0: - - - -"))

  var builder = lagging(1000)
  expect builder.push(List.filled(strays, line_end(0, 0, 9)) + frame_records([])).is_empty()
  expect pictures(stop(edit builder, max_overflows: 1)) == [expected]
}

test "a frame is flagged if the limit drops its own marker, but not if it drops a stray" {
  (dropped, expected) = each(
    (line_end(160, 0, 1), "flagged, row 0: - - - -"),
    (line_end(160, 1, 1), "whole, row 0: - - - -, row 1: - - - -"),
  )

  // The strays make room just before the frame's last marker.
  var builder = lagging(200)
  markers = frame_records([])
  _ = builder.push(List.filled(249_997, line_end(0, 0, 9)) + markers[..3] + [dropped, markers[3]])
  expect pictures(stop(edit builder, max_overflows: 1)) == [expected]
}
