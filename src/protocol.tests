fn can_grow(line: Str) -> Bool { parse_request(line).can_grow() }

test "when memory is short, only the requests that could add data are held back" {
  expect can_grow(`{"op":"open"}`)
  expect can_grow(`{"op":"save","version":"v"}`)
  expect can_grow(`{"op":"restore","version":"v"}`)
  expect can_grow(`{"op":"wait","selector":"p","until":"appears"}`)
  expect can_grow(
    `{"op":"apply","changes":[{"op":"remove","handle":2},{"op":"set_text","handle":1,"text":"x"}]}`
  )

  expect not can_grow(`{"op":"apply","changes":[{"op":"remove","handle":2}]}`)
  expect not can_grow(`{"op":"apply","changes":[{"op":"remove_attribute","handle":2,"name":"a"}]}`)
  expect not can_grow(`{"op":"forget","version":"v"}`)
  expect not can_grow(`{"op":"cancel","call":1}`)
  expect not can_grow(`{"op":"advance","ms":1}`)
  expect not can_grow(`{"op":"query","selector":"p"}`)
}
