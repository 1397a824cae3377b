fn range(text: Str) -> Range { Range.parse(text) else panic("the test's range is valid") }

test "a range prints as it was written" {
  text =
    each("0..25", "12.5", "-40..-0.001", "0", "100", "-999999999.999999999..999999999.999999999")
  expect "{range(text)}" == text
}

expect "{range("1.50 .. 1.5")}" == "1.5"

test "a malformed, reversed or inexact range is refused" {
  text =
    each("", "..", "1..", "..1", "2..1", "0-25", "1..2..3", "0...5", "0.0000000001", "1000000000")
  expect Range.parse(text) is none
}

test "a range includes its ends, and nothing beyond them" {
  expect range("0..25").shared_with(range("25..50")) == range("25")
  expect range("0..25").shared_with(range("25.000000001..50")) is none
}

test "bands keep a shared end apart from the values beside it" {
  pieces = bands([range("25..50"), range("0..25"), range("0..25")])
  expect pieces[1..pieces.size - 1].map(band => "{band}") == ["0..<25", "25", ">25..50"]
}

test "bands cover the scale once, and no range ends inside one" (ranges: List<Range>) {
  var joined = List<Range>()
  for band in bands(ranges) {
    append(edit joined, band)
    for each_range in ranges { expect (each_range.shared_with(band) else band) == band }
  }

  expect joined == [whole_scale]
}

test "ranges with a gap between them stay apart" {
  var ranges: List<Range> = [range("0..1")]
  append(edit ranges, range("2..3"))
  expect ranges == [range("0..1"), range("2..3")]
}
