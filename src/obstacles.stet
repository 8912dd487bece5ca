// Finds what a curtain would run into as it slides.
import ./bands { Band, have_common_spot }
import ./geometry { Offset, Panel }
import ./scene { Curtain }

// Returns true if a spot of the obstacle, rim included, is strictly inside the curtain's rim at any
// instant as it slides this far to the right. A slide of 0 asks about where it hangs.
inline fn runs_into(curtain: Curtain, obstacle: Panel, slide: Int) -> Bool {
  edge = curtain.corner.to(curtain.opposite)
  if edge.x == 0 and edge.y == 0 { return false }

  start = curtain.corner.to(obstacle.corner)
  (along, up) = (obstacle.corner.to(obstacle.along), obstacle.corner.to(obstacle.up))
  height = band_to(edge.z, start.z, along.z, up.z, is_open: true)
  depth = band_to(edge.y, start.y, along.y, up.y, is_open: edge.y != 0)
  width = if edge.y == 0 {
    // It slides within its own plane, so its edge leads, and may touch what it comes to.
    (low, high) = (min(edge.x, 0) + min(slide, 0), max(edge.x, 0) + max(slide, 0))
    Band { start: start.x, along: along.x, up: up.x, low, high, is_open: true }
  } else {
    // At an angle, its face leads, and may not.
    band_to(
      edge.y * slide,
      beside(edge, start),
      beside(edge, along),
      beside(edge, up),
      is_open: false,
    )
  }

  have_common_spot(depth, height, width)
}

// Returns the band from 0 to `end`, which may be on either side of 0.
inline fn band_to(end: Int, start: Int, along: Int, up: Int, is_open: Bool) -> Band {
  Band { start, along, up, low: min(end, 0), high: max(end, 0), is_open }
}

// Returns how far an offset leads to the right of a curtain with this diagonal, times `edge.y`.
inline fn beside(edge: Offset, offset: Offset) -> Int { edge.y * offset.x - edge.x * offset.y }
