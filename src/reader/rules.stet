// Reads what things need, and what the family already has.
part of reader

// pancakes need a stove, 60 g flour per person
fn Reader.read_rules(edit self, edit line: Line, place: Str) {
  subject_name = line.phrase("an activity or an item")
  subject = @subject_called(subject_name)
  verb = read_verb(edit line, rule_verbs)
  loop {
    before: Text = line.rest()
    (name, measure) = @read_measure(line.phrase("an item"))
    spare_name = @name_after_spare(name)
    (item, quantity) = @quantity_of(spare_name else name, measure)
    if quantity.is_zero() { fail Mistake("a need can't be for 0 of something") }
    var rule = Rule { subject, item, amount: quantity, is_spare: spare_name is not none, place }
    @read_scales(edit rule, edit line)
    if line.eat("if") {
      rule.condition = @read_condition(line.phrase("some weather"))
    }

    rule.text = "{subject_name} {verb} {before.trim_suffix(line.rest()).trim()}"
    @trip.rules.push(rule)
    if not line.eat_mark(",") { return }
  }
}

fn read_verb(edit line: Line, verbs: [Text]) -> Text {
  if not verbs.has(line.peek_word().lower_ascii()) { fail line.expected("\"{verbs[0]}\"") }
  line.word()
}

fn Reader.subject_called(self, phrase: Str) -> Subject {
  for name in [phrase, without_article(phrase)] {
    is_item = @items.find(name) is not none
    if @activities.find(name) is some(activity) {
      if is_item { fail Mistake("\"{name}\" could be an activity or an item") }
      return :activity(activity)
    }

    if is_item { return :item(@items.lookup_only(name)) }
  }

  if @find_who(@name_in(phrase)) is not none {
    fail Mistake(
      "a rule begins with an activity or an item, as in: trip needs a towel for {phrase}"
    )
  }

  fail Mistake("this reads as a rule for \"{phrase}\", but no such activity or item is declared")
}

// Returns "pegs" for "spare pegs", unless an item is called that, as a "spare key" may be.
fn Reader.name_after_spare(self, name: Str) -> Text? {
  (first, some(rest)) = name.cut(' ') else return none
  if first.equals_no_case_ascii("spare") and @items.find(name) is none { rest } else { none }
}

// Gives the amount in the item's own unit.
fn Reader.quantity_of(self, name: Str, measure: Measure) -> (ItemId, Amount) {
  item = @items.lookup_only(name)
  (item, measure.in_unit_of(@trip.items[item]))
}

// Reads "a stove", "2 eggs" or "60 g of flour", and returns the item's name and its measure. A name
// may begin like a number or a unit, as "9V battery" and "cup" do, so names are tried first.
fn Reader.read_measure(self, phrase: Str) -> (Text, Measure) {
  if @items.find(phrase) is not none { return (phrase, Measure { amount: amount.whole(1) }) }

  (number, after_number) = split_number(phrase)
  if after_number.is_empty() { fail Mistake("expected an item after \"{phrase}\"") }
  if @items.find(after_number) is none
      and after_number.cut(' ') is (unit_name, some(name))
      and @units.find(unit_name) is some(unit) {
    return (name.trim_prefix("of "), Measure { amount: number, unit })
  }

  (after_number, Measure { amount: number })
}

// Reads clauses such as "per hour", "per 3 people" and "for Ann". "For 2 hours" and "for 3 people"
// are refused, since they don't sound like rates.
fn Reader.read_scales(self, edit rule: Rule, edit line: Line) {
  loop {
    if line.eat("for") {
      @scale_by_people(edit rule, @name_in(line.phrase("a person or a group")))
    } else if line.eat("per") {
      @read_rate(edit rule, line.phrase("a person, a group or a length of time"))
    } else {
      return
    }
  }
}

fn Reader.read_rate(self, edit rule: Rule, phrase: Str) {
  (count, name) = split_number(phrase)
  if count.is_zero() { fail Mistake("a need can't be per 0 of something") }

  if read_minutes(phrase) is some(minutes) {
    @scale_by_time(edit rule)
    rule.amount = rule.amount.divided_by(minutes)
    return
  }

  rule.only_counts = true
  if @find_who(phrase) is not none {
    @scale_by_people(edit rule, phrase)
  } else {
    @scale_by_people(edit rule, name)
    rule.amount = rule.amount.divided_by(count)
  }
}

fn Reader.scale_by_people(self, edit rule: Rule, name: Str) {
  set_once(edit rule.per_person, @people_called(name), "person or group")
}

fn Reader.scale_by_time(self, edit rule: Rule) {
  item = @trip.items[rule.item]
  if item.kind is not :consumable {
    fail Mistake("{item.name} is gear, and only a consumable is used up over time")
  }

  if rule.is_per_minute { fail Mistake("the length of time is given twice") }
  rule.is_per_minute = true
}

// we have a stove, 100 g fuel
// Ann has 2 towels
fn Reader.stock_in(self, edit line: Line) -> List<Stock> {
  owners = @owners_called(line.phrase("\"we\", a person or a group"))
  _ = read_verb(edit line, stock_verbs)
  var stock = List<Stock>()
  for phrase in line.phrases("an item") {
    (name, measure) = @read_measure(phrase)
    (item, quantity) = @quantity_of(name, measure)
    if @trip.items[item].unit is none and not quantity.is_whole() {
      fail Mistake("{@trip.items[item].name} is packed in whole pieces")
    }

    for owner in owners { stock.push(Stock { item, owner, amount: quantity }) }
  }

  stock
}

// "The adults have a tent" may mean one between them, so a group has to say "each".
fn Reader.owners_called(self, phrase: Str) -> List<PersonId?> {
  if phrase.equals_no_case_ascii("we") { return [none] }

  name = @name_in(phrase)
  says_each = Line(phrase).peek_word().lower_ascii() is "each" | "everyone"
  if @who_called(name) is :group(_) and not says_each {
    fail Mistake(`begin with "each" if each of them has this, or "we have" if it's between them`)
  }

  @people_called(name).map(person => some(person))
}
