fn scanned(text: Str) -> List<i32>? {
  var scanner = Scanner(), numbers = List<i32>()
  if scanner.scan(text, edit numbers) { numbers } else { none }
}

test scanned {
  "1 -22,+333\t\r\n-9999999" => [1, -22, 333, -9_999_999]
  "007 "                     => [7]
  "1 10000000"               => none
  "1 0"                      => none
  "1-2"                      => none
}

test "the scanner has room for as many words as fit its text" {
  expect scanned(each("1 ", " 1").repeat(max_bytes / 2)) == List.filled(max_bytes / 2, i32(1))
}
