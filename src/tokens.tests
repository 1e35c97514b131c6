fn shown(line: Str) -> Text {
  split(line).map(token => "{token.kind.name}:{token.text}").join(" ")
}

expect shown("  \t\r") == ""
expect shown("let x2=1.5") == "keyword:let name:x2 symbol:= number:1.5"
expect shown("a<=b!=c;") == "name:a symbol:<= name:b symbol:!= name:c symbol:;"
expect shown("fnord ending") == "name:fnord name:ending"
expect shown("\u{feff}fn größe\u{a0}→") == "keyword:fn name:größe symbol:→"

expect shown(`"a # \" b" # "c`) == `string:a # \" b comment: "c`
expect shown(`f("oops)`) == "name:f symbol:( unclosed_string:oops)"
expect shown(`"é\`) == `unclosed_string:é\`

test "only a blank line has no tokens" (line: Text) {
  expect split(line).is_empty() == line.char_list().all(c => is_space(c))
}
