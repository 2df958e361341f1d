// A household as the text after a link's "#". The first story needs none.
import codec
import json
import ./household { Household }
import ./stories { Story }

pub fn write(home: Household) -> Text {
  if home == Story.tripled.household() { "" } else { codec.base64_url(json.encode(home)) }
}

pub fn parse(fragment: Str) -> Household? {
  if fragment.is_empty() { return Story.tripled.household() }
  bytes = try codec.from_base64_exact(fragment, codec.base64_url_safe)
  json.try_decode<Household>(try bytes.utf8())
}

test "a link holds the whole household" (home: Household) { expect parse(write(home)) == home }

test "a link with an impossible number in it, or a month short, isn't read" {
  text = json.encode(Story.tripled.household())
  expect parse(codec.base64_url(text)) is not none
  expect parse(codec.base64_url(text.replace("610,", each("1001,", "-1,", "")))) is none
}

test "a link with terms that the page doesn't offer isn't read" {
  var home = Story.tripled.household()
  home.terms.months_back = 10
  home.terms.instalments = 12
  text = json.encode(home)
  expect parse(codec.base64_url(text)) == home
  (most, wrong) = each((":10,", ":11,"), (":10,", ":0,"), (":12}", ":13}"), (":12}", ":0}"))
  expect parse(codec.base64_url(text.replace(most, wrong))) is none
}

test "a link with a standing charge that the field would refuse isn't read" {
  var home = Story.tripled.household()
  home.prices.daily_rate = 99
  text = json.encode(home)
  expect parse(codec.base64_url(text)) == home
  expect parse(codec.base64_url(text.replace(":99}", each(":100}", ":-1}", ":12.5}")))) is none
}
