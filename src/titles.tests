test "a letter is the same in capitals or in parts, and differs without its accents, but for İ" {
  for code in 0..0x20000 {
    letter = Char.of(u32(code)) else continue
    if not unicode.is_upper(letter) and not unicode.is_lower(letter) { continue }
    (title, parts) = ("{letter}", unicode.nfd("{letter}"))
    for same in [unicode.upper(title), unicode.lower(title), copy parts] {
      expect title_key(same) == title_key(title)
    }

    bare = unicode.split_where(parts, it => unicode.mark_category(it) is not none).join("")
    expect (title_key(bare) == title_key(title)) == (bare == parts or letter == 'İ')
  }
}
