test "a market that's saved twice has the better of its rosettes" {
  text =
    each(`{"best":{"whey":"gold","whey":"bronze"}}`, `{"best":{"whey":"bronze","whey":"gold"}}`)
  expect Cabinet.read(text).map(cabinet => json.encode(cabinet)) == `{"best":{"whey":"gold"}}`
}

test "text that isn't a collection is left unread, so that the browser sets it aside" {
  expect Cabinet.read(each("", "[]", `{"best":7}`, `{"best":{"whey":"gold"`)) is none
}
