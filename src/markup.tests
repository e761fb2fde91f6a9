fn texts(markup: Str) -> List<Text> { parse(markup).words.map(word => word.text) }
fn breaks(markup: Str) -> List<Break> { parse(markup).words.map(word => word.break_before) }

expect texts("  Road   closed! ") == ["ROAD", "CLOSED!"]
expect texts("USE EXIT_12") == ["USE", "EXIT 12"]
expect texts("FOG[line]AHEAD[font=small]SLOW") == ["FOG", "AHEAD", "SLOW"]
expect breaks("A B [line] C [page] D") == [:space, :space, :line, :page]
expect breaks("A [line][line] B [page][line] C [line][PAGE] D") == [:space, :line, :page, :page]

test "settings apply to the whole message" {
  plain = parse("FOG")
  expect plain.font is none and plain.alignment == :center and plain.page_seconds == 2

  styled = parse("[font=small] FOG [align=right] AHEAD [seconds=5]")
  expect styled.font == :small and styled.alignment == :right and styled.page_seconds == 5
}

test "what can't be shown is refused, and never dropped" {
  markup = each(
    "",
    "[page]",
    "A * B",
    "CAFÉ",
    "A\0",
    "_",
    "A_",
    "_A",
    "A [line",
    "A line]",
    "A []",
    "A [blink]",
    "A [[line]]",
    "A [font=huge]",
    "A [align=top]",
    "A [seconds=0]",
    "A [seconds=61]",
  )
  expect parse(markup) fails :bad_markup(_)
}

test "without tags, a message is refused or has every character" (markup: Text) {
  message = parse(markup) catch _ { return }
  if markup.has('[') { return }
  kept = message.words.map(word => word.text.replace(" ", "_"))
  expect kept.join(" ") == markup.upper_ascii().words().list().join(" ")
}
