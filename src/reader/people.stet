// Reads who's coming, and the groups that they belong to.
part of reader

// Rules say "per person" and timetables say "with everyone".
const names_for_everyone: List<Text> = ["person", "everyone"]

// group adult, swimmer
fn Reader.read_groups(edit self, edit line: Line) {
  _ = line.eat("group")
  for name in line.phrases("a group's name") { @declare_group(name) }
}

// person Ann, Ben: adult, swimmer
fn Reader.read_people(edit self, edit line: Line) {
  _ = line.word()
  people = line.phrases("a person's name")
  var groups = copy names_for_everyone
  if line.eat_mark(":") { groups.append(line.phrases("a group")) }
  for name in people {
    if name.words().any(word => word.lower_ascii() is "and" | "&") {
      fail Mistake("\"{name}\" would count as one person, so put just a comma between names")
    }

    if @who.find(name) is some(:group(_)) { fail Mistake("\"{name}\" is already a group") }

    person = PersonId(@trip.people.size)
    @trip.people.push(name)
    for group in groups {
      :group(position) = @who.lookup(group) else fail Mistake("{group} is a person, not a group")
      @members[position].add(person)
    }

    @who.declare_apart(name, :person(person))
  }
}

fn Reader.declare_group(edit self, name: Str) {
  @who.declare(name, :group(@members.size))
  @members.push(Set())
}

// Returns a group's members, or just the person with that name.
fn Reader.people_called(self, name: Str) -> Set<PersonId> {
  match @who.lookup(name) {
    :person(person) => Set.of([person])
    :group(position) => @members[position]
  }
}
