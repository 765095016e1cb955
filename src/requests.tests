fn price_in(word: Str) -> Price? {
  :command(:offer(_, price)) =
    (parse("OFFER 1 {word}", []) catch _ { return none }) else return none
  price
}

test "a price is exact, and within its range" {
  expect price_in("0.0001") == 0.0001 and price_in("1000000000") == 1_000_000_000
  expect price_in("85.250000") == 85.25
  for word in [
    "0",
    "0.00009",
    "85.25001",
    "85,25",
    "NaN",
    "85e2",
    "+85",
    "8.5.1",
    "9".repeat(40)[..],
  ] {
    expect price_in(word) is none
  }
}

test "any line is either read or refused as malformed" (rest: List<u8>) {
  line = concat([
    each(
      "",
      "LOGIN ",
      "LIMIT ",
      "LIMIT bob ",
      "HOLD ",
      "HOLD bob ",
      "BUY ",
      "SELL 9 MIN ",
      "DEALS ",
      "OFFER 1 ",
      "SETTLE 1 ",
      "UNSETTLED ",
    ),
    rest,
  ])
  _ = parse_login(line)
  _ = parse(line, ["bob"]) catch reason { expect reason is :unknown | :bad | :no_firm }
}

// TOKENS refuses a token that's empty or has whitespace around it, and takes any other.
test "a LOGIN carries any token as it is" (parts: List<Text>) {
  token = parts.join(each("", " ", "\t "))
  if token.is_empty() or token != token.trim() { return }
  expect parse_login("LOGIN {token}") == token
}
