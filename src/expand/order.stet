// Puts the items in the order in which they can be worked out, or finds a circle among the rules.
part of expand

// Each of these rules needs the next one's subject, and the last needs the first one's.
pub data CircularRules { rules: List<RuleId> }

// Whether each item comes once, and after all the items that need it.
spec fn is_in_order(items: [ItemId], trip: Trip) -> Bool {
  opaque
  items.all_distinct(item => item)
    and (every item: ItemId { items.has(item) == (Int(item) < trip.items.size) })
    and every rule in trip.rules {
      every i, item in items {
        if rule.item == item and rule.subject is :item(subject) { items[..i].has(subject) }
      }
    }
}

fn items_in_order(trip: Trip) -> List<ItemId> {
  claim if succeeds { is_in_order(result, trip) }

  links = links_in(trip)
  needs = graph.Graph.from_edges(trip.items.size, links.keys())
    else panic("rules only name declared items")
  order = needs.reverse_toposort() catch cycle {
    nodes = cycle.nodes
    fail CircularRules {
      rules: List.filled_by(
        nodes.size,
        i => links[(Int(nodes[i]), Int(nodes[(i + 1) % nodes.size]))],
      ),
    }
  }

  items = order.reversed().map(node => ItemId(node))
  proof none_twice(order)
  proof reversed_order(items, order, links.keys(), trip)
  items
}

// Returns each item and an item that it needs, with a rule that says so.
fn links_in(trip: Trip) -> Map<(Int, Int), RuleId> {
  claim every rule in trip.rules {
    if rule.subject is :item(subject) { result.has((Int(subject), Int(rule.item))) }
  }

  var links = Map<(Int, Int), RuleId>()
  for id: RuleId, rule in trip.rules {
    if rule.subject is :item(subject) { links[(Int(subject), Int(rule.item))] = id }
  }

  links
}
