import ./errors { Error }

fn name(text: Str) -> Text {
  var input = scan.new(text)
  read_name(edit input, has_change: false)
}

expect name(" on / 15s off") == "on"
expect name("child's \n pose ") == "child's pose"
expect name("push-ups, 5s rest") == "push-ups"
expect name("on x4") == "on x"
expect name(`"zone 2, (easy)" rest`) == "zone 2, (easy)"

test "a name can be in any script" {
  word = each("récupération", "re\u{301}cupe\u{301}ration", "休憩", "विश्राम")
  expect name(word) == word
}

expect name(" , on") fails Error { reason: :expected_name, offset: 1, .. }
expect name(`""`) fails Error { reason: :expected_name, offset: 0, .. }
expect name(` "on`) fails Error { reason: :unclosed_quote, offset: 1, .. }
