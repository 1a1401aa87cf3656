fn reason_for(line: [u8]) -> Text {
  _ = parse(line) catch rejection {
    expect rejection.line().lines().size == 1
    return rejection.reason.name
  }

  "none"
}

const requests = [
  `PUT ingredient pesto {"recipe":["basil"]}`,
  `PUT group bun {"min":1,"max":1,"options":[{"name":"wrap","contains":[],"price":-5}]}`,
  `PUT dish soup {"title":"Soup","price":5,"mealtimes":["lunch"],"contains":[],"groups":["bun"]}`,
  `SEARCH luigi {"exclude":["egg"],"budget":5,"mealtime":"lunch"}`,
  "NEXT 5",
  `CHOOSE soup {"bun":["wrap"],"side":[]}`,
  `PUT 5 ingredient pesto "basic"`,
  "DELETE 5 dish soup",
  "PUBLISH 5",
  `CORRECT pesto {"recipe":["basil"]}`,
]

test "extra spaces between words are ignored" {
  request = each(requests)
  expect parse(" {request.replace(" ", "  ")} ") == parse(request)
}

test "a damaged request is read or rejected in one line" (which: u8, at: u8, noise: List<u8>) {
  request = requests[which % requests.size].bytes
  cut = at % request.size
  _ = reason_for(request[..cut] + noise)
  _ = reason_for(request[..cut] + noise + request[cut..])
}

test "hostile arguments are rejected in one line" {
  expect reason_for(
    each(
      "PUT ingredient x {"[".repeat(60_000)}",
      `SEARCH luigi {"a\nOK 1":1}`,
      `SEARCH luigi {"exclude":[],"budget":99999999999999999999,"mealtime":"lunch"}`,
      "PUBLISH 99999999999999999999",
      `PUT 99999999999999999999 ingredient x "basic"`,
      `PUT +5 ingredient x "basic"`,
      "DELETE 5.0 dish soup",
      `CHOOSE soup {"a\nOK 1":[]}`,
      `CHOOSE soup {"bun":[],"\u0062un":["wrap"]}`,
      `CHOOSE soup {"bun":["wrap","\u0077rap"]}`,
      `CHOOSE soup {"bun":null}`,
      `CHOOSE soup {"bun":"wrap"}`,
      `CHOOSE soup {"Bun":[]}`,
      `CHOOSE soup {"bun":["Wrap"]}`,
      `CHOOSE soup [["bun",[]]]`,
      `CHOOSE soup []`,
      `CHOOSE soup null`,
      `CHOOSE soup {} {}`,
      `CHOOSE Soup {}`,
      `CORRECT Bun "basic"`,
      `CORRECT ingredient bun "basic"`,
      `CORRECT bun {"recipe":["sesame"],"recipe":["gluten"]}`,
      `CORRECT bun {"recipe":["gluten"],"a\nOK 1":["sesame"]}`,
    )
  ) == "bad"
}
