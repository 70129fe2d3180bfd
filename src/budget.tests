import ./helpers { element, insert, remove }

fn growth(line: Str, page: Page = Page()) -> Growth {
  Growth.of(protocol.parse_request(line), page)
}

test "when memory is short, the requests that could add data are held back first" {
  expect growth(`{"op":"open"}`) is :adds
  expect growth(`{"op":"save","version":"v"}`) is :adds
  expect growth(`{"op":"wait","selector":"p","until":"appears"}`) is :adds
  expect growth(
    `{"op":"apply","changes":[{"op":"remove","handle":2},{"op":"set_text","handle":1,"text":"x"}]}`
  ) is :adds

  expect growth(`{"op":"apply","changes":[{"op":"remove_attribute","handle":2,"name":"a"}]}`)
    is :copies
  expect growth(`{"op":"apply","changes":[{"op":"remove","handle":2}]}`) is :follows
  expect growth(`{"op":"forget","version":"v"}`) is :nothing
  expect growth(`{"op":"cancel","call":1}`) is :nothing
  expect growth(`{"op":"advance","ms":1}`) is :nothing
  expect growth(`{"op":"query","selector":"p"}`) is :nothing
}

test "a restore only counts as adding data if it leaves more elements, or there's no page" {
  restore = `{"op":"restore","version":"v"}`
  expect Growth.of(protocol.parse_request(restore), page: none) is :adds

  var page = Page()
  _ = page.apply([insert(1, element("a"))])
  page.save("v")
  _ = page.apply([remove(2)])
  expect growth(restore, page) is :adds
  for _ in 0..2 {
    _ = page.apply([insert(1, element("b"))])
    expect growth(restore, page) is :follows
  }
}
