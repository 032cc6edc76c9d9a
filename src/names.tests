import ./helpers { needed, weekend }
import ./reader/reader { Mistakes }

fn numbered(declared: [Str]) -> Names<Int> {
  var names = new<Int>("item")
  for number, name in declared { names.declare_apart(name, number) }
  names
}

test "finds a name in any case, singular or plural" {
  names = numbered(["Egg", "battery", "knife", "can of beans", "matches"])
  for number, written in ["EGGS", "batteries", "knives", "cans of beans", "match"] {
    expect names.find(written) == number
  }
}

test "a name may have any number of \"of\"s" {
  names = numbered(["box of ".repeat(200) + "tea"])
  expect names.find("boxes of ".repeat(200) + "teas") == 0
  expect names.find("boxes of ".repeat(200) + "tins") is none
}

test "an exact name wins over another's plural" {
  names = numbered(["glass", "glasses"])
  expect names.find("glass") == 0 and names.find("glasses") == 1
}

test "a name has to be declared, and only once" {
  expect numbered(["stove"]).lookup("stvoe") fails Mistake {
    message: `no item called "stvoe" is declared`,
  }

  expect numbered(["stove", "Stove"]) fails Mistake { message: `"Stove" is already declared` }
}

test "a word and the same word with an e are only confused if they have the same plural" {
  ending = each("b c d g k l m n p r t v w th s x z ch sh o i".words().list())
  (short, long) = ("ta{ending}", "ta{ending}e")
  takes_es = ending is "s" | "x" | "z" | "ch" | "sh" | "o" | "i"
  expect numbered([long]).find("{long}s") == 0 and numbered(["{long}s"]).find(long) == 0
  expect (numbered([short]).find("{long}s") is not none) == takes_es
  expect (numbered(["{long}s"]).find(short) is not none) == takes_es
}

// `first` is the name that's declared and that the rule uses, and `second` is the one in the plans.
table NamedThing | keyword: Str | statements: Str {
  group          | "group"      | "person Di: second; trip needs a hat per first"
  activity       | "activity"   | "Sat second; first needs a hat"
  weather        | "weather"    | "forecast Sat: second; Sat swim; swim needs a hat if first"
}

test "a rule applies in the singular and the plural, and no declaration can part them" {
  thing = each(NamedThing.all)
  (one, many) = each(
    ("shower", "showers"),
    ("lunch", "Lunches"),
    ("baby", "babies"),
    ("grandchild", "grandchildren"),
    ("game of tag", "games of tag"),
    ("out of town fair", "out of town fairs"),
  )
  (first, second) = each((one, many), (many, one))
  plans = thing.statements.replace("first", first).replace("second", second)
  statements = "shared hat; {thing.keyword} {first}; {plans}"
  expect needed(statements) == "1 hat"
  expect needed("{statements}; {thing.keyword} {second}") fails Mistakes { messages: [_] }
  if thing is :group {
    expect needed("{statements}; person {second}") fails Mistakes { messages: [_] }
  }
}

const item_kinds: List<Text> = ["shared", "reusable", "consumable", "personal"]

test "an item's plural can't be declared as another item, and its rules never miss it" {
  (one, many) = each(
    ("stove", "Stoves"),
    ("glass", "glasses"),
    ("battery", "batteries"),
    ("knife", "knives"),
    ("can of beans", "cans of beans"),
  )
  (first, second) = each((one, many), (many, one))
  statements = "shared hat; {each(item_kinds)} {first}; trip needs {second}; {first} needs a hat"
  expect needed(statements).starts_with("1 hat")
  expect needed("{statements}; {each(item_kinds)} {second}") fails Mistakes { messages: [_] }
}

table Noun | one: Str      | many: Str {
  soup     | "tomato soup" | "tomato soups"
  box      | "box"         | "Boxes"
  berry    | "berry"       | "berries"
  loaf     | "loaf"        | "loaves"
}

// A part of a name, and whether it's plural in the declaration, the need and the rule's subject.
data NamePart { noun: Noun, is_plural: [Bool; 3] }

fn name_at(parts: [NamePart], place: Int) -> Text {
  parts.map(each => if each.is_plural[place] { each.noun.many } else { each.noun.one }).join(" of ")
}

test "a plural before any \"of\" or at the end changes no amount" (
  first: NamePart,
  others: [NamePart?; 3],
) {
  parts = [first] + others.filter_map(other => other)
  (declared, wanted, subject) = (name_at(parts, 0), name_at(parts, 1), name_at(parts, 2))
  statements = "reusable hat, {declared}; trip needs 2 {wanted}; a {subject} needs 3 hats"
  expect needed(statements) == "6 hat, 2 {declared}"
  expect needed("{statements}; consumable {wanted}") fails Mistakes { messages: [_] }
  expect needed("{statements}; shared {wanted} of tea, tea of {subject}") == "6 hat, 2 {declared}"
}

// Neither of the two is the other's plural, but the third name could be either of them.
test "a rule that could be about either of two things is refused" {
  (one, other, either) =
    each(("scarfs", "scarves", "scarf"), ("mangos", "mangoes", "mango"), ("ax", "axe", "axes"))
  (first, second) = each((one, other), (other, one))
  items = "shared hat; reusable {first}, {second}"
  expect needed("{items}; trip needs {first}; {first} needs a hat") == "1 hat, 1 {first}"
  plans = each(
    "trip needs {first}; a {either} needs a hat",
    "trip needs {each("", "2 ")}{either}; {first} needs a hat",
  )
  expect needed("{items}; {plans}") fails Mistakes { messages: [_] }
  expect needed("shared hat, {first}; activity {second}; {either} needs a hat") fails Mistakes {
    messages: [_],
  }
}

test "a built-in name can't be declared again in the plural" {
  expect needed(each("group people", "group persons", "activity trips")) fails Mistakes { .. }
}

test "weather can't be called \"rain and wind\", which a rule would read as two kinds" {
  expect needed(
    "weather rain, wind, rain and wind; forecast Sat: rain and wind; "
      + "shared tarp; Sat cook; cook needs a tarp if rain and wind"
  ) fails Mistakes { messages: [_] }
}

test "any weather that can be declared means the same in a forecast and in a rule" {
  words: List<Text> = ["hail", "fog", "and", "Or", "below", "above", "5", "degree", "degrees"]
  name = "{each(words)} {each(words)} {each(words + [""])}".trim()
  declaration = "weather hail, fog, {name}"
  _ = weekend(declaration) catch _ {
    expect name.words().any(word => word is not "hail" | "fog" | "5")
    return
  }

  plans = "shared tarp; Sat cook; cook needs a tarp if {name}"
  expect needed("{declaration}; {plans}; forecast Sat: {name}") == "1 tarp"
  expect needed("{declaration}; {plans}; forecast Sat: hail, fog, 0 to 9 degrees") == ""
}
