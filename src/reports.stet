// The changes that were reported since the last frame, and what the damage has to be for them. Only
// claims use this.

import ./damage { Damage }
import ./merging { RectLimit }
import ./rect { Pixel, Rect, covers, is_banded }
import ./stack { Window, is_hidden }

// A change in `rect`, which is on the screen, with the windows that were over it and the limit
// that held at the time. A new limit is reported as a change in an empty rectangle.
pub spec data Report { rect: Rect, above: List<Window>, max_rects: RectLimit }

pub spec fn Report.shows(self, pixel: Pixel) -> Bool {
  @rect.has(pixel) and not is_hidden(pixel, @above)
}

pub spec fn has_changed(reports: [Report], pixel: Pixel) -> Bool {
  any report in reports { report.shows(pixel) }
}

pub spec fn are_within(reports: [Report], box: Rect) -> Bool {
  every pixel: Pixel {
    if has_changed(reports, pixel) { box.has(pixel) }
  }
}

// Whether some banded set has just the pixels that changed, in at most `limit` rectangles.
pub spec fn fit(reports: [Report], limit: Int) -> Bool {
  any rects: List<Rect> {
    is_banded(rects)
      and rects.size <= limit
      and every pixel: Pixel { covers(rects, pixel) == has_changed(reports, pixel) }
  }
}

// Whether they did so after each report, within its limit.
pub spec fn always_fit(reports: [Report]) -> Bool {
  opaque
  every end in 1..=reports.size { fit(reports[..end], reports[end - 1].max_rects) }
}

// Whether the damage has each pixel that changed, and stays in the box around those. It only
// has others if it says that it isn't exact, and then the changes have passed a limit.
pub spec fn accounts_for(damage: Damage, reports: [Report]) -> Bool {
  (every pixel: Pixel {
    if has_changed(reports, pixel) { damage.has(pixel) }
  })
    and (every box: Rect {
      if are_within(reports, box) { damage.extent.is_within(box) }
    })
    and if damage.is_exact() { is_exact_for(damage, reports) } else { not always_fit(reports) }
}

pub spec fn is_exact_for(damage: Damage, reports: [Report]) -> Bool {
  every pixel: Pixel { damage.has(pixel) == has_changed(reports, pixel) }
}

pub proof fn begin_with(damage: Damage, rect: Rect) {
  require damage.is_only(rect)

  spec reports = [Report { rect, above: [], max_rects: damage.max_rects }]
  claim accounts_for(damage, reports)
  claim every pixel: Pixel { has_changed(reports, pixel) == rect.has(pixel) }

  prove every box: Rect {
    if are_within(reports, box) { rect.is_within(box) }
  } by {
    corners_are_enough(reports, rect, box)
  }
}

pub proof fn damage_needs_a_change(damage: Damage, reports: [Report]) {
  require accounts_for(damage, reports)
  claim damage.region.is_empty() != any pixel: Pixel { has_changed(reports, pixel) }

  if not damage.region.is_empty() {
    first = damage.region.listed()[0]
    prove covers(damage.region.listed(), Pixel { x: first.left, y: first.top })
    prove not are_within(reports, Rect.empty())
  }
}

pub proof fn one_rect_fits(reports: [Report], rect: Rect) {
  require reports.size == 1
  require every pixel: Pixel { has_changed(reports, pixel) == rect.has(pixel) }
  claim always_fit(reports)

  spec rects: [Rect] = if rect.is_empty() { [] } else { [rect] }
  prove is_banded(rects) and every pixel: Pixel { covers(rects, pixel) == rect.has(pixel) }
}

pub proof fn one_is_added(before: Damage, after: Damage, reports: [Report], report: Report) {
  require accounts_for(before, reports), after.max_rects == report.max_rects
  require any shown: List<Rect> {
    after.adds(before, shown)
      and (every rect in shown { not rect.is_empty() })
      and every pixel: Pixel { covers(shown, pixel) == report.shows(pixel) }
  }

  spec more = reports + [report]
  claim accounts_for(after, more)

  one_more(reports, report)
  prove every box: Rect {
    every rect: Rect {
      if are_within(more, box) and every pixel: Pixel {
        if rect.has(pixel) { report.shows(pixel) }
      } {
        rect.is_within(box)
      }
    }
  } by {
    corners_are_enough(more, rect, box)
  }
}

pub proof fn one_is_hidden(damage: Damage, reports: [Report], report: Report) {
  require accounts_for(damage, reports), every pixel: Pixel { not report.shows(pixel) }
  claim accounts_for(damage, reports + [report])
}

pub proof fn one_more(reports: [Report], report: Report) {
  spec more = reports + [report]
  claim every pixel: Pixel {
    has_changed(more, pixel) == (has_changed(reports, pixel) or report.shows(pixel))
  }

  claim always_fit(more) == (always_fit(reports) and fit(more, report.max_rects))
}

proof fn corners_are_enough(reports: [Report], rect: Rect, box: Rect) {
  claim if are_within(reports, box)
      and has_changed(reports, Pixel { x: rect.left, y: rect.top })
      and has_changed(reports, Pixel { x: rect.right - 1, y: rect.bottom - 1 }) {
    box.contains(rect)
  }
}
