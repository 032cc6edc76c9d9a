// Reads who's coming, and the groups that they belong to.
part of reader

// Rules say "per person" and timetables say "with everyone".
const names_for_everyone: List<Text> = ["person", "everyone"]

// group adult, swimmer
fn Reader.read_groups(edit self, edit line: Line) {
  _ = line.eat("group")
  for name in line.phrases("a group's name") { @declare_group(name) }
}

// person Ann, Ben: adult, swimmer
fn Reader.read_people(edit self, edit line: Line) {
  says_people = line.word().equals_no_case_ascii("people")
  people = line.phrases("a person's name")
  if says_people and people is [only] and only.has(' ') { fail taken_for_one(only) }

  var groups = copy names_for_everyone
  if line.eat_mark(":") { groups.append(line.phrases("a group")) }
  for name in people {
    if may_be_several(name) { fail taken_for_one(name) }
    match @find_who(name) {
      some(:person(_)) => fail Mistake("\"{name}\" is already declared")
      some(:group(_)) => fail Mistake("\"{name}\" is already a group")
      none => {}
    }

    person = PersonId(@trip.people.size)
    @trip.people.push(name)
    for group in groups {
      :group(position) = @who_called(group) else fail Mistake("{group} is a person, not a group")
      @members[position].add(person)
    }

    @people[unicode.name_key(name)] = person
  }
}

// Whether a name reads like a count of people or a list of them, as "2 adults" and "Ann; Ben" do.
fn may_be_several(name: Str) -> Bool {
  (name.chars.first() is some(first) and unicode.is_digit(first))
    or name.words().any(word => word.equals_no_case_ascii("and"))
    or name.chars.any(c => may_part_names(c))
}

fn may_part_names(c: Char) -> Bool {
  unicode.category(c) is :other_punctuation | :math_symbol
    and c is not '.' | '\'' | '"' | '·' | '・'
}

fn taken_for_one(name: Str) -> Mistake {
  Mistake("\"{name}\" would count as one person; write \"person Mary Ann\" or \"people Mary, Ann\"")
}

fn Reader.declare_group(edit self, name: Str) {
  @groups.declare(name, @members.size)
  @members.push(Set())
}

fn Reader.find_who(self, name: Str) -> Who? {
  if @people.get(unicode.name_key(name)) is some(person) { return :person(person) }
  :group(try @groups.find(name))
}

fn Reader.who_called(self, name: Str) -> Who {
  @find_who(name) else fail Mistake("no person or group called \"{name}\" is declared")
}

// Drops an article, unless it's part of a name, as in "An Li".
fn Reader.name_in(self, phrase: Str) -> Text {
  if @find_who(phrase) is none { without_article(phrase) } else { phrase }
}

// Returns a group's members, or just the person with that name.
fn Reader.people_called(self, name: Str) -> Set<PersonId> {
  match @who_called(name) {
    :person(person) => Set.of([person])
    :group(position) => @members[position]
  }
}
