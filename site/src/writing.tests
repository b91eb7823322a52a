// test/reading_order.py has where Chromium draws these.

test "a name keeps its letters, joiners and marks" {
  name = each("علي", "نامه\u{200C}ای", "zoë", "👩\u{200D}✈", "شركة ABC\u{200E} (٢)")
  expect isolated(name).contains(name)
}

expect isolated("Ann\u{202E}") == "Ann"
expect isolated("Ann\u{2029}Lee") == "Ann Lee"
expect isolated("🇦🇪 علي") == "\u{2067}🇦🇪 علي\u{2069}"
expect direction("") == "ltr" and direction("٦٠٠") == "ltr"
