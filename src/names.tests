fn numbered(declared: [Str]) -> Names<Int> {
  var names = new<Int>("item")
  for number, name in declared { names.declare_apart(name, number) }
  names
}

test "finds a name in any case, singular or plural" {
  names = numbered(["Egg", "battery", "knife", "can of beans", "matches"])
  for number, written in ["EGGS", "batteries", "knives", "cans of beans", "match"] {
    expect names.find(written) == number
  }
}

test "a name may have any number of \"of\"s" {
  names = numbered(["box of ".repeat(200) + "tea"])
  expect names.find("boxes of ".repeat(200) + "teas") == 0
  expect names.find("boxes of ".repeat(200) + "tins") is none
}

test "an exact match wins" {
  names = numbered(["glass", "glasses"])
  expect names.find("glass") == 0 and names.find("glasses") == 1
}

test "a name has to be declared, and only once" {
  expect numbered(["stove"]).lookup("stvoe") fails Mistake {
    message: `no item called "stvoe" is declared`,
  }

  expect numbered(["stove", "Stove"]) fails Mistake { message: `"Stove" is already declared` }
}

test "a word and the same word with an e are only confused if they have the same plural" {
  ending = each("b c d g k l m n p r t v w th s x z ch sh o i".words().list())
  (short, long) = ("ta{ending}", "ta{ending}e")
  takes_es = ending is "s" | "x" | "z" | "ch" | "sh" | "o" | "i"
  expect numbered([long]).find("{long}s") == 0 and numbered(["{long}s"]).find(long) == 0
  expect (numbered([short]).find("{long}s") is not none) == takes_es
  expect (numbered(["{long}s"]).find(short) is not none) == takes_es
}
