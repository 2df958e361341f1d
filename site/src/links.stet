// A household as the text after a link's "#". The first story needs none.
import codec
import json
import ./household { Household }
import ./stories { Story }

pub fn write(home: Household) -> Text {
  if home == Story.tripled.household() { "" } else { codec.base64_url(json.encode(home)) }
}

pub fn parse(fragment: Str) -> Household? {
  if fragment.is_empty() { return Story.tripled.household() }
  bytes = try codec.from_base64_exact(fragment, codec.base64_url_safe)
  json.try_decode<Household>(try bytes.utf8())
}

test "a link holds the whole household" (home: Household) { expect parse(write(home)) == home }

test "a link with an impossible number in it, or a month short, isn't read" {
  text = json.encode(Story.tripled.household())
  expect parse(codec.base64_url(text)) is not none
  expect parse(codec.base64_url(text.replace("610,", each("1001,", "-1,", "")))) is none
}
