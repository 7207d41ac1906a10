fn fits_with(count: Size, bytes_each: Size) -> Bool {
  text = PassageText.of("a".repeat(bytes_each)) else panic("that's a passage")
  fits(numbered(List.filled(count, text), 0))
}

expect fits_with(5_000, 200) and fits_with(50, 20_000)
expect not fits_with(0, 1) and not fits_with(5_001, 1) and not fits_with(101, 9_901)
