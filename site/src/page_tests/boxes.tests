// Where things are on the screen.
import test_tabs { BoundingBox, BrowserTab, css }

pub fn screen(width: Int, height: Int) -> BoundingBox {
  BoundingBox { x: 0.0, y: 0.0, width: F64(width), height: F64(height) }
}

pub fn is_left_of(box: BoundingBox, other: BoundingBox) -> Bool { box.x + box.width <= other.x }

fn spans(outer: BoundingBox, inner: BoundingBox) -> Bool {
  inner.x >= outer.x and inner.x + inner.width <= outer.x + outer.width
}

pub fn encloses(outer: BoundingBox, inner: BoundingBox) -> Bool {
  spans(outer, inner) and inner.y >= outer.y and inner.y + inner.height <= outer.y + outer.height
}

pub fn is_in_view(tab: BrowserTab, target: Str, width: Int, height: Int) -> Bool {
  encloses(screen(width, height), tab.bounding_box(target))
}

// Each of these is between the screen's sides, and is wide enough for all that's in it.
pub fn fits_across(tab: BrowserTab, selector: Str, width: Int) -> Bool {
  not tab.overflows_horizontally(css(selector))
    and tab.bounding_boxes(css(selector)).all(box => spans(screen(width, 0), box))
}
