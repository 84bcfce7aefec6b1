test "a span reads back as it was written" {
  text = each("2027-01-31", "2027-12-30..2028-01-02", "0000-01-01..9999-12-31")
  expect Span.read(text) is some(span) and "{span}" == text
}

test "impossible and backward dates are refused" {
  expect Span.read(each("", "2027-02-29", "7/1/27", "2027-01-02..2027-01-01", "2027-01-02.."))
    is none
}

test "a wait reads back as it was written" {
  text = each("0", "12", "12-14")
  expect Wait.read(text) is some(wait) and "{wait}" == text
}

test "backward, negative and endless waits are refused" {
  expect Wait.read(each("", "14-12", "-3", "3-", "1-2-3", "65536", "99999999999999999999")) is none
}

test "a wait counts a leap day" {
  start = Span.read("2028-02-20..2028-02-21") else panic("that's a span")
  expect "{start.after(Wait { least: 9, most: 11 })}" == "2028-02-29..2028-03-03"
}
