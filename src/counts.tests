test "a list of counts is read" {
  expect parse_list("") is some(empty) and empty.is_empty()
  expect parse_list("a:0,b:12") is some(two) and two.size == 2 and two["a"] == 0 and two["b"] == 12
  expect parse_list("a:9223372036854775807")?.get("a") == Int.max_value()
}

test "a malformed list is refused" {
  text = each("a", "a:", ":1", "a:-1", "a:+1", "a:1.0", "a: 1", "a:1,", ",", "a:1:2", "a:1,a:1")
  expect parse_list(text) is none
}

expect parse_list("a:9223372036854775808") is none

fn counted(sent: Str, received: Str) -> Counts {
  Counts {
    sent: parse_list(sent) else panic("a test's list is malformed"),
    received: parse_list(received) else panic("a test's list is malformed"),
  }
}

test "counts may stay or grow, and one that's left out is 0" {
  earlier = counted("a:2,b:0", "a:3")
  expect counted("a:2", "a:3").can_follow(earlier)
  expect counted("a:3,c:1", "a:4").can_follow(earlier)
  expect not counted("a:1", "a:4").can_follow(earlier)
  expect not counted("a:3", "a:2").can_follow(earlier)
  expect not counted("b:9", "a:3").can_follow(earlier)
}
