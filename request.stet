// What a guest asks the host to do, and when the host won't begin it.

// A guest's position among the host's guests.
pub type GuestId = distinct Int where it >= 0

// A position in a guest's page table.
pub type Page = Size

// The number of a frame of the host's memory.
pub type Frame = u64

// Use these names, since a `proved require` can't call the functions (see hypercall.stet).
pub const largest_page: Page = Size.largest()
pub const largest_frame = Frame.max_value()

// The frame that each page is mapped to, from page 0 on.
pub type PageTable = List<Frame>

pub spec fn have_same_sizes(a: [PageTable], b: [PageTable]) -> Bool {
  a.size == b.size and every guest, page_table in a { page_table.size == b[guest].size }
}

// Asks to map a run of a guest's pages to a run of frames of the same length.
pub data Request { guest: GuestId = 0, first_page: Page, page_count: Size, first_frame: Frame }

pub type Rejection = unknown_guest | no_pages | pages_out_of_range | frames_out_of_range

// Whether a request names some pages, and all of its pages and frames exist.
pub spec fn Request.fits(self, tables: [PageTable]) -> Bool {
  Int(@guest) < tables.size and @fits_table(tables[Int(@guest)].size)
}

pub spec fn Request.fits_table(self, table_size: Int) -> Bool {
  @page_count > 0
    and @first_page + @page_count <= table_size
    and @first_frame + @page_count - 1 <= largest_frame
}

// Why a request doesn't fit. The reasons are tried in the order that README.md lists them.
pub spec fn Request.first_fault(self, tables: [PageTable]) -> Rejection? {
  if Int(@guest) >= tables.size {
    :unknown_guest
  } else if @page_count == 0 {
    :no_pages
  } else if @first_page + @page_count - 1 >= tables[Int(@guest)].size {
    :pages_out_of_range
  } else if @first_frame + @page_count - 1 > largest_frame {
    :frames_out_of_range
  } else {
    none
  }
}

// The whole range is checked before the first slice, so that a request never fails partway.
internal fn Request.rejection(self, tables: [PageTable]) -> Rejection? {
  claim (result is none) == @fits(tables)
  claim result == @first_fault(tables)

  page_table = tables.get(Int(@guest)) else return :unknown_guest
  if @page_count == 0 { return :no_pages }
  if @first_page + @page_count > page_table.size { return :pages_out_of_range }
  if @first_frame.checked_add(u64(@page_count - 1)) is none { return :frames_out_of_range }
  none
}
