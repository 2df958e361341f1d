import test_tabs { open_tab, wait }
import ./helpers { link_to }
import ./stories { Story }
import ./terms { Terms }

with test_tabs

test "a change outlasts a reload, and so does changing it back" {
  tab = open_tab("/")
  tab.click("By days")
  wait(1s)
  tab.reload()
  expect tab.is_visible("February's bill, £349.92")
  tab.click("By season")
  wait(1s)
  tab.reload()
  expect tab.is_visible("February's bill, £355.14")
}

test "a link that's copied straight after a change has that change" {
  tab = open_tab("/")
  tab.click("A winter away")
  tab.click("Copy link")
  copied = tab.copied() else panic("nothing was copied")
  fragment = copied.cut('#').1 else ""
  friend = open_tab("/#{fragment}", browser: "friend")
  expect friend.is_visible("March's bill is a refund of £230.94.")
}

// This was copied from an earlier version of the page, so it mustn't be made by links.write.
const old_link = "eyJ1c2VkIjpbMTcwLDE3MCwxOTAsMjQwLDcwLDYwLDYwLDcwLDI4MCwyNDAsMjAwLDE4MF0sInZpc2l0ZWQiOlt0cnVlLHRydWUsdHJ1ZSx0cnVlLGZhbHNlLGZhbHNlLGZhbHNlLGZhbHNlLHRydWUsdHJ1ZSx0cnVlLHRydWVdLCJhY2NvdW50Ijp7Im9wZW5pbmciOjQxMjAwLCJsYXN0X3llYXIiOlsxNzAsMTcwLDE5MCwyNDAsMzAwLDM1MCwzNzAsMzMwLDI5MCwyNDAsMjAwLDE4MF0sIm1ldGhvZCI6InNlYXNvbiJ9LCJwcmljZXMiOnsib2xkX3ByaWNlIjoyNCwibmV3X3ByaWNlIjozMCwiY2hhbmdlX2RheSI6MTUzfX0"

test "an old link still opens" {
  expect open_tab("/#{old_link}").is_visible("March's bill is a refund of £230.94.")
}

test "an old link has no limit, and one bill to pay a catch-up" {
  expect links.parse(old_link)?.terms == Terms { months_back: none, instalments: 1 }
}

test "an old link has no standing charge" { expect links.parse(old_link)?.prices.daily_rate == 0 }

test "keeping the address up to date adds no steps to undo, and loses none to redo" {
  tab = open_tab("/")
  tab.click("By days")
  wait(1s)
  tab.click("Undo")
  wait(1s)
  expect tab.is_disabled("Undo") and tab.is_enabled("Redo")
}

test "a link that was cut short says so, and the page still works" {
  tab = open_tab(link_to(Story.away.household()).first_bytes(100))
  expect tab.is_visible("That link is damaged, so its household couldn't be opened.")
  expect tab.is_visible("February's bill, £355.14")
}

test "after a reload, Undo doesn't swap the reader's year for the first story" {
  tab = open_tab("/")
  tab.click("By days")
  tab.reload()
  tab.press("ctrl+z")
  expect tab.is_visible("February's bill, £349.92") and tab.is_disabled("Undo")
}

test "a damaged link doesn't cost the reader the year that's on the page" {
  tab = open_tab("/")
  tab.click("By days")
  tab.visit("/#damaged")
  expect tab.is_visible("That link is damaged, so its household couldn't be opened.")
  tab.reload()
  expect tab.is_visible("February's bill, £349.92")
}

test "a quick run of changes outlasts a reload straight after it" {
  tab = open_tab("/")
  for _ in 0..20 {
    wait(200ms)
    tab.press_in("Use in July this year", "up")
  }

  tab.reload()
  expect tab.is_visible("July's bill, £88.80")
}
