test "the first free offset is found from anywhere, and a full page has none" {
  gap = each(0, 63, 64, 300, page_size - 1)
  var even = Page(), odd = Page()
  for offset in 0..page_size {
    if offset == gap { continue }
    if offset % 2 == 0 { even.add(offset) } else { odd.add(offset) }
  }

  even.add_all(odd)
  for from in 0..page_size {
    expect even.has(from) == (from != gap)
    expect even.first_free(from) == if from <= gap { gap } else { page_size }
  }
}
