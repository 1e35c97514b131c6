test "a handle reads back" (
  key: Size,
  line_id: Size,
  view: View?,
  words_said: Size,
  version: Size,
  expanded: Size?,
  defined: (Size, Kind, Size)?,
) {
  topic: Topic? = match view {
    none => none
    some(:onward) => if expanded is some(part_id) { :inside(part_id) } else { :top_level }
    some(one) if one is :definition | :uses | :later_uses => match defined {
      some((line, kind, rank)) if kind is not :use =>
        :name(one, Definition { line_id: line, name: "é_2", kind, rank })
      else => :made_up
    }
    some(one) => :line(one)
  }

  handle = Handle { key, line_id, rest: topic.map(one => Rest { topic: one, words_said, version }) }
  expect Handle.read("{handle}") == handle
}

fn topic_in(text: Str) -> Topic? { Handle.read(text)?.rest?.topic }

test "fields that a view has no use for are ignored" {
  (part, definition) = ("-7", "-7-x-variable-0")
  for view in [View.location, :around, :summary, :contents, :undefined] {
    for fields in [part, definition] {
      expect topic_in("1-1-{view.name}-0-1{fields}") == :line(view)
    }
  }

  expect topic_in("1-1-onward-0-1{definition}") == :top_level
  for view in ["definition", "uses", "later_uses"] {
    for fields in ["", part, "-7-x-use-0"] { expect topic_in("1-1-{view}-0-1{fields}") == :made_up }
  }
}

expect Handle.read(
  each("", "1", "1-", "x-1", "1-1-", "1-1-nearby-0-1", "1-1-onward-0-1-x", "1-1-onward-0-1-1-1")
) is none

expect Handle.read("1-1-definition-0-1-" + each("1-x-variable", "1-x-verb-0", "1-x-variable-0-0"))
  is none
