// Lemmas about the order of links, and about what they save.

part of links

proof fn first_is_strongest(links: [Link]) {
  require is_heap(links, outlasts)
  claim is_strict_weak_order(links, outlasts)
  claim every link in links { not lasts_longer(link, links[0]) }
}

proof fn weaker_saves_nothing(strong: Link, weak: Link, price: Price) {
  require not lasts_longer(weak, strong)
  claim strong.saving(price) > 0 or weak.saving(price) == 0

  fractions.order_is_transitive(
    price.numerator, price.denominator, weak.gain, weak.extra_leaves, strong.gain,
    strong.extra_leaves,
  )
}

proof fn weaker_save_nothing(strong: Link, links: [Link], price: Price) {
  require every link in links { not lasts_longer(link, strong) }
  claim strong.saving(price) > 0 or total_saving(links, price) == 0

  prove every link in links { strong.saving(price) > 0 or link.saving(price) == 0 } by {
    weaker_saves_nothing(strong, link, price)
  }
}

// If a split doesn't outlast the strongest link below it, then nothing is saved once that link has
// collapsed, so the two can be treated as one.
proof fn go_together(gain: Int, extra_leaves: Int, strongest: Link, links: [Link]) {
  require extra_leaves >= 0
  require gain <= 0 or gain * strongest.extra_leaves <= strongest.gain * extra_leaves
  require every link in links { not lasts_longer(link, strongest) }
  claim every price: Price {
    spec joined = net_gain(gain + strongest.gain, extra_leaves + strongest.extra_leaves, price)
    spec others = total_saving(links, price) - strongest.saving(price)
    saving_with(gain, extra_leaves, links, price) == max(0, joined + others)
  } by {
    weaker_save_nothing(strongest, links, price)
    if gain > 0 {
      fractions.order_is_transitive(
        price.numerator, price.denominator, gain, extra_leaves, strongest.gain,
        strongest.extra_leaves,
      )
    }
  }
}
