fn growth(line: Str) -> Growth { parse_request(line).growth() }

test "when memory is short, the requests that could add data are held back first" {
  expect growth(`{"op":"open"}`) is :adds
  expect growth(`{"op":"save","version":"v"}`) is :adds
  expect growth(`{"op":"restore","version":"v"}`) is :adds
  expect growth(`{"op":"wait","selector":"p","until":"appears"}`) is :adds
  expect growth(
    `{"op":"apply","changes":[{"op":"remove","handle":2},{"op":"set_text","handle":1,"text":"x"}]}`
  ) is :adds

  expect growth(`{"op":"apply","changes":[{"op":"remove_attribute","handle":2,"name":"a"}]}`)
    is :copies
  expect growth(`{"op":"apply","changes":[{"op":"remove","handle":2}]}`) is :follows
  expect growth(`{"op":"forget","version":"v"}`) is :nothing
  expect growth(`{"op":"cancel","call":1}`) is :nothing
  expect growth(`{"op":"advance","ms":1}`) is :nothing
  expect growth(`{"op":"query","selector":"p"}`) is :nothing
}
