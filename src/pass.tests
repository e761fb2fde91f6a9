const two_pages: Pace = Pace { page_count: 2, page_seconds: 3 }

expect two_pages.pass_ms() == 6_000 and two_pages.pass_seconds() == 6
expect two_pages.can_be_read_in(6_000) and not two_pages.can_be_read_in(5_999)
expect Pace { page_count: 1, page_seconds: 60 }.can_be_read_in(1)

test "a page is up from its first instant, but has only shown after a millisecond" {
  var pass = Pass()
  expect pass.advance(two_pages, 3_000) == 0
  expect pass.page_index(two_pages) == 1 and not pass.has_shown_page(two_pages, 1)
  expect pass.shows_page_within(two_pages, 1, 1) and not pass.shows_page_within(two_pages, 1, 0)
  expect pass.advance(two_pages, 1) == 0
  expect pass.has_shown_page(two_pages, 1)
}

test "a restarted pass stays so until it finishes" {
  var pass = Pass.restarted()
  expect pass.advance(two_pages, 5_999) == 0
  expect pass.is_restarted and pass.left_ms(two_pages) == 1
  expect pass.advance(two_pages, 6_001) == 2
  expect pass == Pass()
}
