// Buys and deals out what's personal, measured and sold in packages, which are never split between
// people. What's at home is taken to be full packages and at most one open one.
//
// The open package raises two questions. `unsplit_packages_for` asks how few packages would do if
// the best person got it, and `unsplit_shares` asks who does get it. `buys_just_what_is_dealt`
// proves that their answers agree. Buying doesn't simply add up the shares, because dealing has to
// round what's at home up to packages, and an amount that can be bought for may have too many
// digits for that.
part of shopping

// A pack of toothbrushes can be dealt out, but a tube of lip balm can't.
fn is_unsplit(item: Item) -> Bool {
  item.is_personal and item.unit is not none and item.package is not none
}

// What we buy holds all the shares, along with what's at home, and one package fewer wouldn't.
pub proof fn buys_just_what_is_dealt(
  scale: Scale,
  lots: [Lot],
  shortfalls: [Amount],
  at_home: Amount,
  size: Amount,
) {
  require size.numerator > 0, lots.size == shortfalls.size
  require shortfalls.all(each => scale.fits(each)), scale.fits(at_home), scale.fits(size)
  claim if unsplit_packages_for(shortfalls, at_home, size) returns packages
      and unsplit_shares(lots, shortfalls, at_home, size) returns given {
    dealt = given.sum(share => scale.parts(share))
    supply = scale.parts(at_home) + packages * scale.parts(size)
    dealt <= supply and (packages == 0 or dealt > supply - scale.parts(size))
  }
}

// Tries each person as the one who gets the open package, and returns the fewest to buy.
fn unsplit_packages_for(shortfalls: [Amount], at_home: Amount, size: Amount) -> Count {
  require size.numerator > 0
  claim every scale: Scale {
    if succeeds
        and shortfalls.all(each => scale.fits(each))
        and scale.fits(at_home)
        and scale.fits(size) {
      lacking = shortfalls.map(each => scale.parts(each))
      supply = scale.parts(at_home) + result * scale.parts(size)
      goes_round_unsplit(lacking, supply, scale.parts(size))
        and (result == 0
          or not goes_round_unsplit(lacking, supply - scale.parts(size), scale.parts(size)))
    }
  }

  full = shortfalls.map(short => rounded_to_packages(short, size))
  all_full = amount.total(full)
  prove every scale: Scale {
    if shortfalls.all(each => scale.fits(each)) and scale.fits(size) {
      lacking = shortfalls.map(each => scale.parts(each))
      scale.fits(all_full)
        and scale.parts(all_full) == lacking.sum(each => in_full_packages(each, scale.parts(size)))
    }
  }

  var totals = List<Amount>()
  for taker, short in shortfalls {
    invariant totals.size == taker
    invariant every scale: Scale {
      if shortfalls.all(each => scale.fits(each)) and scale.fits(size) {
        lacking = shortfalls.map(each => scale.parts(each))
        every i, needed in totals {
          scale.fits(needed)
            and scale.parts(needed) == handed_out(lacking, lacking[i], scale.parts(size))
        }
      }
    }

    totals.push(with_term_replaced(all_full, full[taker], short))
  }

  choices = totals.map(needed => packages_for(needed, at_home, size))
  choices.min() else 0
}

// Everyone gets full packages, but one person may get the open one in place of their last.
fn unsplit_shares(
  lots: [Lot],
  shortfalls: [Amount],
  at_home: Amount,
  size: Amount,
) -> List<Amount> {
  require size.numerator > 0, lots.size == shortfalls.size
  claim if succeeds { result.size == shortfalls.size }
  claim every scale: Scale {
    if succeeds
        and shortfalls.all(each => scale.fits(each))
        and scale.fits(at_home)
        and scale.fits(size) {
      every i, share in result {
        scale.fits(share) and scale.parts(share) >= scale.parts(shortfalls[i])
      }
    }
  }

  claim every scale: Scale {
    every packages: Count {
      if succeeds
          and shortfalls.all(each => scale.fits(each))
          and scale.fits(at_home)
          and scale.fits(size) {
        supply = scale.parts(at_home) + packages * scale.parts(size)
        if goes_round_unsplit(
          shortfalls.map(each => scale.parts(each)),
          supply,
          scale.parts(size),
        ) {
          result.sum(share => scale.parts(share)) <= supply
        }
      }
    }
  }

  // The shares are enough to go round with no package split.
  claim every scale: Scale {
    if succeeds
        and shortfalls.all(each => scale.fits(each))
        and scale.fits(at_home)
        and scale.fits(size) {
      go_round(scale, result, shortfalls, size)
    }
  }

  gone = rounded_to_packages(at_home, size).excess_over(at_home)
  full = shortfalls.map(short => rounded_to_packages(short, size))
  prove every scale: Scale {
    every packages: Count {
      lacking = shortfalls.map(each => scale.parts(each))
      supply = scale.parts(at_home) + packages * scale.parts(size)
      if shortfalls.all(each => scale.fits(each))
          and scale.fits(at_home)
          and scale.fits(size)
          and goes_round_unsplit(lacking, supply, scale.parts(size)) {
        all_full = full.sum(each => scale.parts(each))
        all_full - scale.parts(gone) <= supply
          and (all_full <= supply or any i in 0..full.size {
            scale.parts(full[i]) - scale.parts(gone) >= scale.parts(shortfalls[i])
          })
      }
    }
  } by {
    open_package_goes_round(
      shortfalls.map(each => scale.parts(each)),
      scale.parts(at_home),
      packages,
      scale.parts(size),
    )
  }

  taker = taker_of_open(lots, shortfalls, full, gone) else {
    proof full_packages_go_round(shortfalls, full, size)
    return full
  }

  spec unopened = full
  var given = full
  given[taker] = given[taker].excess_over(gone)
  proof one_may_be_open(shortfalls, unopened, given, taker, size)
  given
}

// Finds the first person in the heading whose full packages would do with `gone` less in one.
fn taker_of_open(lots: [Lot], shortfalls: [Amount], full: [Amount], gone: Amount) -> Size? {
  require lots.size == shortfalls.size, full.size == shortfalls.size
  claim if succeeds and result is some(taker) { taker < full.size }
  claim every scale: Scale {
    if succeeds and scale.fits(gone) and every i, short in shortfalls {
      scale.fits(short) and scale.fits(full[i]) and scale.parts(full[i]) >= scale.parts(short)
    } {
      match result {
        some(taker) =>
          scale.parts(full[taker]) - scale.parts(gone) >= scale.parts(shortfalls[taker])
        none => every i, short in shortfalls {
          scale.parts(full[i]) - scale.parts(gone) < scale.parts(short)
        }
      }
    }
  }

  var takers = List<Size>()
  for position, short in shortfalls {
    invariant every scale: Scale {
      every i in 0..position {
        if takers.is_empty()
            and scale.fits(gone)
            and scale.fits(shortfalls[i])
            and scale.fits(full[i]) {
          scale.parts(full[i]) - scale.parts(gone) < scale.parts(shortfalls[i])
        }
      }
    }

    if gone.excess_over(full[position].excess_over(short)).is_zero() { takers.push(position) }
  }

  takers.min_by(position => owner_order(lots[position].owner))
}

fn with_term_replaced(sum: Amount, term: Amount, other: Amount) -> Amount {
  claim every scale: Scale {
    if succeeds and scale.fits(sum) and scale.fits(term) and scale.fits(other) {
      scale.fits(result)
        and scale.parts(result) == max(scale.parts(sum) - scale.parts(term), 0) + scale.parts(other)
    }
  }

  amount.total([sum.excess_over(term), other])
}

fn rounded_to_packages(short: Amount, size: Amount) -> Amount {
  require size.numerator > 0
  claim every scale: Scale {
    if succeeds and scale.fits(short) and scale.fits(size) {
      scale.fits(result)
        and scale.parts(result) == in_full_packages(scale.parts(short), scale.parts(size))
    }
  }

  packages = packages_for(short, amount.whole(0), size)
  rounded = size.times(amount.whole(packages))
  prove every scale: Scale {
    if scale.fits(size) {
      scale.fits(rounded) and scale.parts(rounded) == packages * scale.parts(size)
    }
  } by {
    amount.multiple_in_parts(scale, size, packages, rounded)
  }

  rounded
}
