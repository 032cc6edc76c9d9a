fn numbered(declared: [Str]) -> Names<Int> {
  var names = new<Int>("item")
  for number, name in declared { names.declare_apart(name, number) }
  names
}

test "finds a name in any case, singular or plural" {
  names = numbered(["Egg", "battery", "knife", "can of beans", "matches"])
  for number, written in ["EGGS", "batteries", "knives", "cans of beans", "match"] {
    expect names.find(written) == number
  }
}

test "an exact match wins" {
  names = numbered(["glass", "glasses"])
  expect names.find("glass") == 0 and names.find("glasses") == 1
}

test "a name has to be declared, and only once" {
  expect numbered(["stove"]).lookup("stvoe") fails Mistake {
    message: `no item called "stvoe" is declared`,
  }

  expect numbered(["stove", "Stove"]) fails Mistake { message: `"Stove" is already declared` }
}
