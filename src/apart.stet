// Counts shared gear, by choosing the needs for it that take the most pieces without overlapping.
must only panic explicitly

part lemmas/apart

import ./amount { Count, TooLarge }
import ./peak { Booking, Peak, busy_at }

pub spec data Choice { chosen: List<Booking> }

// Whether each of the chosen is one of the needs, and ends before the later ones start.
pub spec fn Choice.is_from(self, needs: [Booking]) -> Bool {
  @chosen.all(each => needs.has(each)) and every j in 0..@chosen.size {
    every i in 0..j { @chosen[i].span.end <= @chosen[j].span.start }
  }
}

// Whether no choice of the needs has more than these pieces in use or resting at a minute.
pub spec fn is_enough_at(pieces: Int, needs: [Booking], rest: Int, minute: Int) -> Bool {
  opaque
  every choice: Choice {
    if choice.is_from(needs) { busy_at(choice.chosen, rest, minute) <= pieces }
  }
}

// Whether the pieces are always enough, and `at` is the first minute at which fewer wouldn't be.
pub spec fn is_busiest(most: Peak, needs: [Booking], rest: Int) -> Bool {
  (every minute: Int { is_enough_at(most.pieces, needs, rest, minute) })
    and (most.pieces == 0 or not is_enough_at(most.pieces - 1, needs, rest, most.at))
    and every minute: Int {
      if most.pieces > 0 and minute < most.at { is_enough_at(most.pieces - 1, needs, rest, minute) }
    }
}

// One more need never lowers the count, and nor do several.
pub proof fn more_needs_take_no_fewer(
  before: Peak,
  needs: [Booking],
  after: Peak,
  more_needs: [Booking],
  rest: Count,
) {
  require is_busiest(before, needs, rest), is_busiest(after, more_needs, rest)
  require needs.all(need => more_needs.has(need))
  claim after.pieces >= before.pieces
}

// `rest` is how many minutes a piece takes to be ready again after a need.
pub fn busiest(needs: [Booking], rest: Count) -> Peak {
  claim if succeeds { is_busiest(result, needs, rest) }

  by_start = needs.sorted_by(need => need.span.start)
  by_end = needs.sorted_by(need => need.span.end)
  ended_before = by_end.map(need => ended_by(by_end, need.span.start))
  var peak = Peak { pieces: 0, at: 0 }, resting = Resting { first: 0 }
  proof most_of_none(by_end, 0)

  // The count only rises when a need starts, so each is tried as the last of the choice.
  for done, last in by_start {
    invariant is_busiest_after(peak, by_start[..done], by_end, rest)

    first = ended_by(by_end, i128(last.span.start) - rest)
    ended = ended_by(by_end, last.span.start)
    drying = resting.most_among(by_end, ended_before, first, ended)
    pieces = last.pieces.checked_add(drying) else fail TooLarge {}
    proof best_ending_with(last, by_end, rest, first, ended, drying)
    if pieces > peak.pieces { peak = Peak { pieces, at: last.span.start } }
  }

  proof all_were_tried(peak, by_start, by_end, needs, rest)
  peak
}

// Returns how many of the needs have ended by a minute.
fn ended_by(by_end: [Booking], minute: i128) -> Size {
  claim result <= by_end.size
  claim if is_by_end(by_end) { counts_ended(result, by_end, minute) }

  by_end.partition_point(need => need.span.end <= minute)
}

// Of the needs in order of their ends, those before `first` are ready again. `most[n]` is the most
// pieces in any choice among the next n.
data Resting { first: Size, most: List<Count> = [0] }

// Returns the most pieces in any choice among `by_end[first..end]`. Needs that start close together
// mostly ask about the same ones, so the table is kept until `first` moves.
fn Resting.most_among(
  edit self,
  by_end: [Booking],
  ended_before: [Size],
  first: Size,
  end: Size,
) -> Count {
  proved require first <= end <= by_end.size, are_ended_before(ended_before, by_end)
  proved require @is_right(by_end)
  claim if succeeds { @is_right(by_end) and is_most(result, by_end, first, end) }

  if first != @first { self = Resting { first } }
  while first + @most.size <= end {
    invariant @first == first and @is_right(by_end)

    // The best choice leaves out the next need, or else adds it to those that end before it starts.
    next = first + @most.size - 1
    earlier = max(ended_before[next], first)
    with_next = by_end[next].pieces.checked_add(@most[earlier - first]) else fail TooLarge {}
    proof one_more_need(by_end, first, earlier, next, @most[earlier - first], @most[next - first])
    @most.push(max(@most[next - first], with_next))
  }

  @most[end - first]
}
