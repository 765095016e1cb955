// Facts about the ledger's totals.
part of ledger

proof fn Ledger.talks_add_up(self, a: Firm, b: Firm) {
  claim @grams_in_talks(a, b) >= 0
  claim if not @has_link(a, b) { @grams_in_talks(a, b) == 0 }
  claim every id: Int {
    if @talks.row(id) is some(talk) and talk.links(a, b) { @grams_in_talks(a, b) >= talk.grams }
  }

  prove @grams_in_talks(a, b) == @talks.contents()
    .entry_list()
    .sum(it => if it.value.links(a, b) { it.value.grams } else { 0 })
  prove every it in @talks.contents().entry_list() {
    identical(@talks.contents().get(it.key), some(it.value))
  }

  prove every id: Int { identical(@talks.contents().get(id), @talks.row(id)) }
}

proof fn Ledger.deals_add_up(self, a: Firm, b: Firm) {
  claim every key: (Firm, Int) {
    if @deals.row(key) is some(deal) and deal.firm == a and deal.other == b {
      @grams_in_deals(a, b) >= deal.grams - deal.settled()
    }
  }

  prove @grams_in_deals(a, b)
    == @deals.contents().entry_list().sum(it => if it.value.firm == a and it.value.other == b {
      max(it.value.grams - it.value.mine, it.value.grams - it.value.theirs)
    } else {
      0
    })

  prove every it in @deals.contents().entry_list() {
    identical(@deals.contents().get(it.key), some(it.value))
  }

  prove every key: (Firm, Int) { identical(@deals.contents().get(key), @deals.row(key)) }
}

// A list that has each of these records once is as long as their count.
proof fn Ledger.unpaired_add_up(self, side: Side, terms: Terms, keys: [(Firm, Int)]) {
  require every key: (Firm, Int) {
    keys.has(key) == (@deals.row(key) is some(it) and it.is_unpaired(side, terms))
  }

  require keys.all_distinct(key => key)
  claim keys.size == @count_unpaired(side, terms)

  spec entries = @deals.contents().entry_list()
  prove @count_unpaired(side, terms)
    == entries.sum(it => if it.value.is_unpaired(side, terms) { 1 } else { 0 })
  spec counted = entries.filter(it => it.value.is_unpaired(side, terms)).map(it => it.key)
  prove every key in keys { counted.has(key) }
  pigeonhole(counted, key => key, keys)
  pigeonhole(keys, key => key, counted)
}
