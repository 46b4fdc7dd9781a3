test "a ratio is put in lowest whole terms" {
  expect "{parse("4:10")}" == "2:5"
  expect "{parse("1 : 1.5 : 1/3")}" == "6:9:2"
  expect "{parse("0:8:0")}" == "0:1:0"
}

test "a lone share is set against the rest" {
  expect "{parse("2/7")}" == "2:5"
  expect "{parse("0.35")}" == "7:13"
  expect "{parse("1")}" == "1:0"
  expect "{parse("0")}" == "0:1"
}

test "refuses what isn't a ratio" {
  expect parse(each("", "1:", ":1", "a:b", "-1:2", "1/0", "1,2")) fails :unreadable
  expect parse(each("3/2", "7")) fails :above_one
  expect parse("0:0") fails :all_zero
}

test "reading a ratio keeps its proportions" (first: u16, others: List<u16>) {
  asked = [Int(first) + 1, 0] + others.map(part => Int(part))
  ratio = parse(asked.map(part => "{part}").join(":"))
  expect ratio.parts.size == asked.size
  for at, part in ratio.parts {
    expect part.to_integer().mul_int(asked.sum()) == ratio.total.to_integer().mul_int(asked[at])
  }
}
