import sim

fn expect_same_as_parse(word: Str) {
  for ending in ["", " 7", "\r\n"] {
    (number, end) = read("3 {word}{ending}", 2)
    expect end == 2 + word.size
    expect number.map(F64.bits) == parse(word).map(F64.bits)
  }
}

test "odd words are read as the library's parser reads them" {
  words = "0 -0 - -. -.5 --1 -1.25 5. .5 . 1.2.3 1e5 +4 -9999 nan 1,5 0.3 999999999999999 9007199254740993 "
    + "0.0000000000001 18446744073709551617 31.299999237060546875 -3.4028234663852885981e+38"
  for word in words.words() { expect_same_as_parse(word) }
}

test "decimals of any length are read as the library's parser reads them" (_round: u8) {
  for size in 1..=22 {
    point = Sim.below(size + 3)
    var word = ""
    for at in 0..size {
      word.add(if at == point { "." } else { "{Sim.below(10)}" })
    }

    expect_same_as_parse(word)
  }
}
