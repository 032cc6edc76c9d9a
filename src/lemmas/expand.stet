// Shows that working out the items in order follows every rule.
part of expand

proof fn none_twice(nodes: [u32]) {
  require nodes.size < 1 << 32, every node in 0..nodes.size { nodes.has(u32(node)) }
  claim every j in 0..nodes.size {
    every i in 0..j { nodes[i] != nodes[j] }
  } by {
    others = nodes.without(j).map(node => Int(node))
    prove every k, node in nodes { others.has(Int(node)) } by {
      prove others[if k < j { k } else if k == j { i } else { k - 1 }] == Int(node)
    }

    pigeonhole(range_list(0, nodes.size), node => node, others)
  }
}

proof fn reversed_order(items: [ItemId], nodes: [u32], links: [(Int, Int)], trip: Trip) {
  require items.size == nodes.size, nodes.size == trip.items.size, nodes.size < 1 << 32
  require every i, item in items { Int(item) == Int(nodes[nodes.size - 1 - i]) }
  require nodes.all_distinct(node => node), nodes.all(node => Int(node) < nodes.size)
  require every node in 0..nodes.size { nodes.has(u32(node)) }
  require every rule in trip.rules {
    if rule.subject is :item(subject) { links.has((Int(subject), Int(rule.item))) }
  }

  require every link in links {
    0 <= link.0 < nodes.size and every i in 0..nodes.size {
      if Int(nodes[i]) == link.0 {
        any j in 0..i { Int(nodes[j]) == link.1 }
      }
    }
  }

  claim is_in_order(items, trip)

  prove every i, node in nodes { Int(items[nodes.size - 1 - i]) == Int(node) }
  prove every link in links { nodes.has(u32(link.0)) }
}
