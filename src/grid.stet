// The size of a page, and its columns. Everything is measured in character cells, from 0 at the top
// left.
import json { Json }

pub const column_count = 3
pub const column_width = 24
pub const gutter = 3

// The distance from the start of one column to the start of the next.
pub const column_step = column_width + gutter
pub const page_width = column_count * column_step - gutter

// The rows that can hold text. A printed page has two more, for its number.
pub const page_rows = 58

pub type Column = Int where 0 <= it < column_count
pub type Row = Int where 0 <= it < page_rows

// A page's number has to fit in a continuation line in the narrowest slot.
pub const max_pages = 9999
pub type Page = Int where 1 <= it <= max_pages

pub type Across = Int where 0 <= it <= page_width
pub type Down = Int where 0 <= it <= page_rows

// A rectangle on a page. `right` and `bottom` are just outside it.
pub data Area { page: Page, left: Across, right: Across, top: Down, bottom: Down }
  where left < right and top < bottom

pub Area is Json

// Some cells of one row. `right` is just past them.
pub data Span { row: Row, left: Across, right: Across } where left <= right

pub fn Area.width(self) -> Int { @right - @left }
pub fn Area.height(self) -> Int { @bottom - @top }

// The two have no cell in common.
pub spec fn are_apart(a: Area, b: Area) -> Bool {
  a.page != b.page
    or a.right <= b.left
    or b.right <= a.left
    or a.bottom <= b.top
    or b.bottom <= a.top
}

pub spec fn share_no_cell(a: Span, b: Span) -> Bool {
  a.row != b.row or a.right <= b.left or b.right <= a.left
}

pub fn Area.overlaps(self, other: Area) -> Bool {
  @page == other.page
    and @left < other.right
    and other.left < @right
    and @top < other.bottom
    and other.top < @bottom
}

pub fn Area.has(self, span: Span) -> Bool {
  @top <= span.row < @bottom and @left <= span.left and span.right <= @right
}

pub fn Span.width(self) -> Int {
  claim @left + result == @right

  @right - @left
}

pub fn Span.contains(self, inner: Span) -> Bool {
  @row == inner.row and @left <= inner.left and inner.right <= @right
}

// Returns the area with these edges, or none if that's empty or isn't on the page.
pub fn Area.between(page: Page, left: Int, right: Int, top: Int, bottom: Int) -> Area? {
  if not (0 <= left < right <= page_width and 0 <= top < bottom <= page_rows) { return none }
  Area { page, left, right, top, bottom }
}

pub fn Area.shifted(self, across: Int, down: Int) -> Area? {
  Area.between(@page, @left + across, @right + across, @top + down, @bottom + down)
}

pub fn Area.stretched(self, across: Int, down: Int) -> Area? {
  Area.between(@page, @left, @right + across, @top, @bottom + down)
}
