// A piece of a JSON string as it's written, and the UTF-16 code units that the editor means by it.
data Piece { written: Text, units: List<u32> }

const pieces: List<Piece> = [
  Piece { written: `\ud83d`, units: [0xd83d] },
  Piece { written: `\ude00`, units: [0xde00] },
  Piece { written: `\uDBFF`, units: [0xdbff] },
  Piece { written: `\uDC00`, units: [0xdc00] },
  Piece { written: `\ud7ff`, units: [0xd7ff] },
  Piece { written: `\ue000`, units: [0xe000] },
  Piece { written: `\ufffd`, units: [0xfffd] },
  Piece { written: "\u{fffd}", units: [0xfffd] },
  Piece { written: "😀", units: [0xd83d, 0xde00] },
  Piece { written: `\\`, units: [0x5c] },
  Piece { written: "ud83d", units: ['u', 'd', '8', '3', 'd'] },
]

// Returns none unless the units are whole characters.
fn from_utf16(units: [u32]) -> Text? {
  match units {
    [] => ""
    [high, low, ..] if high is 0xd800..=0xdbff and low is 0xdc00..=0xdfff => {
      point = 0x10000 + (high - 0xd800) * 0x400 + (low - 0xdc00)
      "{try Char.of(point)}{try from_utf16(units[2..])}"
    }
    [unit, ..] => "{try Char.of(unit)}{try from_utf16(units[1..])}"
  }
}

// Returns the text that would be inserted, or none if the edit is refused.
fn inserted_by(fields: Str) -> Text? {
  range = `"from":{"line":1,"column":1},"to":{"line":1,"column":1}`
  match parse(`{"id":1,"op":"edit","version":1,` + "{range},{fields}}") {
    some(:request(1, :change(request))) => request.change.value.text
    some(:refused(reply, none)) if reply.starts_with(`{"id":1,"error":"bad_request"`) => none
    else => panic("it was neither read as an edit nor refused")
  }
}

test "an edit's text is read exactly as it was meant, and refused only if it can't be" {
  var texts: List<Piece> = [Piece { written: "", units: [] }]
  for _ in 0..4 {
    texts = texts.flat_map(text => pieces.map(last => {
      Piece { written: text.written + last.written, units: text.units + last.units }
    }))

    for text in texts {
      expect (text.written, inserted_by(`"doc":"a","text":"` + text.written + `"`))
        == (text.written, from_utf16(text.units))
    }
  }
}

test "any other fault in an edit is named ahead of half a pair" {
  expect parse(`{"id":1,"op":"edit","doc":"a","text":"\ud83d"}`)
    == parse(`{"id":1,"op":"edit","doc":"a","text":"x"}`)
}

// Only the text has to be whole.
expect inserted_by(`"doc":"\ud83d","text":"\ufffd","unknown":"\ude00"`) == "\u{fffd}"

test "without room, an open or an edit is refused with its id, wherever that stands" {
  (op, opening): (Str, Text?) = each(("open", some("a")), (`\u006fpen`, some("a")), ("edit", none))
  expect parse(`{"text":"x","doc":"a","op":"` + op + `","\u0069d":7}`, has_room: false)
    == :refused(`{"id":7,"error":"server_full","message":"server is full"}` + "\n", opening)
}

expect parse(`{"id":7,"op":"close","doc":"a"}`, has_room: false) is some(:request(7, _))
