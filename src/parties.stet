// Tells apart the parties whose needs happen to have the same times. Each timetable entry is a
// party of its own, unless it only shares a piece of gear with others.
import graph
import ./amount { Count }
import ./calendar { Span }
import ./demand { Usage }
import ./trip { Event, EventId }

// The positions of some usages that have the same span, and are linked by the entries that they
// have in common.
pub data Group { span: Span, positions: List<Size>, parties: Count }

pub fn count(usages: [Usage], timetable: [Event]) -> Count {
  if usages is [only] { return only.parties }
  groups(usages, timetable).sum(group => group.parties)
}

pub spec fn Group.is_of(self, usages: [Usage]) -> Bool {
  @positions.size > 0
    and @positions.all(position => position < usages.size and usages[position].span == @span)
}

pub fn groups(usages: [Usage], timetable: [Event]) -> List<Group> {
  claim result.all(group => group.is_of(usages))
  claim every position in 0..usages.size { result.any(group => group.positions.has(position)) }

  entries = usages.map(usage => entries_of(usage, timetable))
  labels = linked(usages, entries)
  var by_label = Map<(Span, Size), List<Size>>()
  for position, usage in usages {
    invariant every key, positions in by_label {
      positions.size > 0 and positions.all(i => i < position and usages[i].span == key.0)
    }

    invariant every i in 0..position {
      by_label.get((usages[i].span, labels[i])) is some(positions) and positions.has(i)
    }

    by_label.get_or_insert((usage.span, labels[position]), []).push(position)
  }

  by_label.map((key, positions) => {
    Group { span: key.0, positions, parties: parties_among(positions, usages, entries) }
  })
}

// Gives the same label to usages that have the same span and an entry in common.
fn linked(usages: [Usage], entries: [Set<EventId>]) -> List<Size> {
  claim result.size == usages.size

  var links = graph.UnionFind(), first_in = Map<(Span, EventId), Size>()
  for position, usage in usages {
    for entry in entries[position] {
      _ = links.union(position, first_in.get_or_insert((usage.span, entry), position))
    }
  }

  links.labels(usages.size)
}

// A pot that's in use from 08:00 to 10:00 belongs to the entries with those times, and not to a
// shorter one that it serves along the way. If there are none, it belongs to all that it serves.
fn entries_of(usage: Usage, timetable: [Event]) -> Set<EventId> {
  served = usage.causes.map(cause => cause.event)
  exact = served.filter(event => timetable[Int(event)].span == usage.span)
  Set.of(if exact.is_empty() { served } else { exact })
}

// Each entry that has something of its own is a party, and those that only share are one more.
fn parties_among(positions: [Size], usages: [Usage], entries: [Set<EventId>]) -> Count {
  var with_own = Set<EventId>(), most: Count = 0
  for position in positions {
    parties = usages[position].parties
    if parties >= entries[position].size { with_own.add_all(entries[position]) }
    most = max(most, parties)
  }

  some_only_share = positions.any(position => not with_own.has_all(entries[position]))
  max(most, with_own.size + Int(some_only_share))
}
