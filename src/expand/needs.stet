// Applies one rule to the uses of its subject, in the weather that each of them has.
part of expand

// Applies a rule to each use of its subject.
fn needs_from(trip: Trip, id: RuleId, in_use: [Usage], edit doubts: Doubts) -> List<Need> {
  proved require in_use.all(usage => has_true_causes(trip, usage))
  claim if succeeds { is_followed(trip, id, in_use, result) }
  claim if succeeds {
    result.all(need => need.rule == id and has_true_causes(trip, need.usage))
  }

  // A need for a personal item is always somebody's own.
  claim if succeeds {
    every need in result {
      (need.usage.owner is not none) == trip.items[trip.rules[id].item].is_personal
    }
  }

  rule = trip.rules[id]
  sources = sources_for(trip, rule, in_use)

  var needs = List<Need>()
  for done, source in sources {
    invariant needs.all(need => need.rule == id and has_true_causes(trip, need.usage))
    invariant each_has_need(trip, id, sources[..done], needs)

    outlook = outlook_for(trip, rule, source.span)
    if outlook.first_unknown is some(minute) and (rule.is_per_minute or outlook.minutes == 0) {
      note_doubt(edit doubts, id, minute)
    }

    if outlook.minutes == 0 { continue }

    var wanted = rule.amount.times(source.amount)
    if rule.is_per_minute { wanted = wanted.times(amount.whole(outlook.minutes)) }
    need = Need { rule: id, usage: Usage { ..source, amount: wanted } }
    proof one_more_source(trip, sources, done, needs, need)
    needs.push(need)
  }

  needs
}

// Returns the occasions for which a rule's item may be needed: the uses of its subject, or the
// turns of the people in them. Each has the owner of that need, and how many times the rule counts.
fn sources_for(trip: Trip, rule: Rule, in_use: [Usage]) -> List<Usage> {
  proved require in_use.all(usage => has_true_causes(trip, usage))
  claim result.all(source => has_true_causes(trip, source))
  claim serves_users(trip, rule, result, in_use)
  claim every source in result {
    (source.owner is not none) == trip.items[rule.item].is_personal
  }

  item = trip.items[rule.item]
  is_per_person =
    rule.per_person is not none or (item.is_personal and in_use.any(usage => usage.owner is none))
  var sources = if is_per_person { people_using(trip, rule, in_use) } else { copy in_use }
  for edit source in sources {
    if not item.is_personal { source.owner = none }

    // Three tents each need the mallet, which is still a need for one mallet.
    if item.kind is :shared and not is_per_person { source.amount = amount.whole(1) }
  }

  sources
}

fn note_doubt(edit doubts: Doubts, id: RuleId, minute: Minute) {
  doubts[id] = min(minute, doubts.get(id) else minute)
}

fn outlook_for(trip: Trip, rule: Rule, span: Span) -> Outlook {
  claim every cause: Cause {
    every minute in span.start..span.end {
      if is_due(trip, rule, cause, minute) { result.minutes > 0 }
    }
  }

  condition = rule.condition else return Outlook { minutes: span.minutes() }
  condition.outlook(trip.forecasts, span)
}
