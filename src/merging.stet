// Makes a frame's damage coarser once it passes the limit, and remembers how far that has gone.
//
// Rectangles grow up and down to fill lines of the same height, so that they share bands, and the
// narrowest gaps are filled. The lines double in height until that's enough. A rectangle that's far
// from the others keeps its width, which a grid of tiles or one bounding box wouldn't allow.
//
// The damage's `extent` is the box around what really changed, and it never grows beyond that.

import ./lines
import ./rect { Pixel, Rect }
import ./strips { Strips }

pub type RectLimit = Int where it >= 1

type LineHeight = Int where 1 <= it <= lines.max_height

// Gaps of up to this many times the height of a line are filled.
const gap_per_line_height = 4

// How far the damage has been merged.
pub type Merging {
  // Whether it has passed the limit, and so may have pixels that didn't change.
  pub readonly has_begun: Bool = false,
  // This is 1 until the damage has to be coarser, and again once the limit is raised.
  pub readonly line_height: LineHeight = 1,
  // Whether the extent has grown taller since the lines were last filled. If so, some rectangles
  // may stop partway through a line. Otherwise, stretching one that's already damaged adds nothing.
  pub readonly is_ragged: Bool = false,
}
  claim lines.is_height(@line_height) and (@has_begun or @line_height == 1)

pub fn Merging.not_begun() -> Merging { Merging {} }

// Stretches a change to the top and bottom of the lines that it touches, within the extent.
pub fn Merging.stretched(self, rect: Rect, extent: Rect) -> Rect {
  proved require not rect.is_empty(), extent.contains(rect)
  claim result.contains(rect) and extent.contains(result)
  claim result.left == rect.left and result.right == rect.right
  claim if @line_height == 1 { result == rect }

  Rect {
    ..rect,
    top: i32(max(lines.top_of(rect.top, @line_height), extent.top)),
    bottom: i32(min(lines.bottom_of(rect.bottom, @line_height), extent.bottom)),
  }
}

// Lets later changes be added as they are. What has been merged stays so.
pub fn Merging.stop_stretching(edit self) {
  claim @has_begun == old @has_begun

  (@line_height, @is_ragged) = (1, false)
}

// Notes that the extent is about to grow to hold `rect`.
pub inline fn Merging.note_growth(edit self, extent: Rect, rect: Rect) {
  claim @has_begun == old @has_begun and @line_height == old @line_height

  if @line_height > 1 and (rect.top < extent.top or rect.bottom > extent.bottom) {
    @is_ragged = true
  }
}

// Grows `region`, which has passed the limit, until it's well inside it, unless joining it or
// filling its ragged lines is enough.
pub fn Merging.coarsen(edit self, edit region: Strips, extent: Rect, max_rects: RectLimit) {
  proved require region.is_within(extent)
  claim region.rect_count <= max_rects and region.is_within(extent)
  claim every pixel: Pixel {
    if (old region).has(pixel) { region.has(pixel) }
  }

  claim @has_begun or (identical(self, old self) and region.has_pixels_of(old region))
  claim every exact: List<Rect> {
    if (old region).is_listed_by(exact) and exact.size <= max_rects {
      @has_begun == old @has_begun and region.has_pixels_of(old region)
    }
  }

  region.join()
  prove every exact: List<Rect> {
    if (old region).is_listed_by(exact) { region.rect_count <= exact.size }
  } by {
    strips.joined_has_fewest(region, exact)
  }

  if region.rect_count <= max_rects { return }

  @has_begun = true

  // Changes that come row by row each end the extent at a new place in its last line, and so each
  // takes a band. That would go on however tall the lines were, so it's no reason to double them.
  if replace(edit @is_ragged, false) {
    region.fill_lines(@line_height)
    if region.rect_count <= max_rects { return }
  }

  // This leaves some room, or else each change that followed would set it off again.
  target = max_rects - max_rects / 4
  loop {
    invariant region.is_joined() and region.is_within(extent) and lines.is_height(@line_height)

    decreases lines.max_height - @line_height

    region.fill_gaps(target, @line_height * gap_per_line_height)
    if region.rect_count <= target { return }
    if @line_height > lines.max_height / 2 { break }
    @line_height *= 2
    region.fill_lines(@line_height)
  }

  region.set_to(extent)
}
