import ./samples { Positive }

test "a ratio is put in lowest whole terms" {
  expect "{parse("4:10")}" == "2:5"
  expect "{parse("1 : 1.5 : 1/3")}" == "6:9:2"
  expect "{parse("0:8:0")}" == "0:1:0"
}

test "a lone share is set against the rest" {
  expect "{parse("2/7")}" == "2:5"
  expect "{parse("0.35")}" == "7:13"
  expect "{parse("1")}" == "1:0"
  expect "{parse("0")}" == "0:1"
}

test "refuses what isn't a ratio" {
  expect parse(each("", "1:", ":1", "a:b", "-1:2", "1/0", "1,2")) fails :unreadable
  expect parse(each("3/2", "7")) fails :above_one
  expect parse("0:0") fails :all_zero
}

test "reading a ratio keeps its proportions" (first: u16, others: List<u16>) {
  asked = [Int(first) + 1, 0] + others.map(part => Int(part))
  ratio = parse(asked.map(part => "{part}").join(":"))
  expect ratio.parts.size == asked.size
  for at, part in ratio.parts {
    expect part.to_integer().mul_int(asked.sum()) == ratio.total.to_integer().mul_int(asked[at])
  }
}

// A number as it's typed. The decimals have two places.
type TypedNumber = whole(u8) | decimal(u8, Hundredths) | fraction(u8, Positive)
type Hundredths = u8 where it < 100
type TypedRatio = List<TypedNumber> where 2 <= it.size <= 5

// A typed number's text, and the fraction that it stands for.
data Reading { text: Text, top: Int, bottom: Int }

fn reading_of(number: TypedNumber) -> Reading {
  match number {
    :whole(top) => Reading { text: "{top}", top, bottom: 1 }
    :decimal(units, hundredths) => Reading {
      text: "{units}.{Int(hundredths).zero_pad(2)}",
      top: Int(units) * 100 + hundredths,
      bottom: 100,
    }
    :fraction(top, bottom) => Reading { text: "{top}/{bottom}", top, bottom }
  }
}

fn lowest_terms(numbers: [Int]) -> Text {
  var common = 0
  for number in numbers { common = common.gcd(number) }
  numbers.map(number => "{number / common}").join(":")
}

test "whole numbers, decimals and fractions can be mixed" (numbers: TypedRatio) {
  readings = numbers.map(number => reading_of(number))
  text = readings.map(reading => reading.text).join(":")
  if readings.all(reading => reading.top == 0) {
    expect parse(text) fails :all_zero
    return
  }

  var scale = 1
  for reading in readings { scale *= reading.bottom }
  expect "{parse(text)}"
    == lowest_terms(readings.map(reading => reading.top * scale / reading.bottom))
}

test "any lone share up to 1 is set against the rest" (number: TypedNumber) {
  share = reading_of(number)
  if share.top > share.bottom {
    expect parse(share.text) fails :above_one
  } else {
    expect "{parse(share.text)}" == lowest_terms([share.top, share.bottom - share.top])
  }
}
