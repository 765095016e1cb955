// Facts about the ledger's totals.
part of ledger

proof fn Ledger.talks_add_up(self, a: Firm, b: Firm) {
  claim @grams_in_talks(a, b) >= 0
  claim if not @has_link(a, b) { @grams_in_talks(a, b) == 0 }
  claim every id: Int {
    if @talks.row(id) is some(talk) and talk.links(a, b) { @grams_in_talks(a, b) >= talk.grams }
  }

  prove @grams_in_talks(a, b) == @talks.contents()
    .entry_list()
    .sum(it => if it.value.links(a, b) { it.value.grams } else { 0 })
  prove every it in @talks.contents().entry_list() {
    identical(@talks.contents().get(it.key), some(it.value))
  }

  prove every id: Int { identical(@talks.contents().get(id), @talks.row(id)) }
}

// A list that has each of these talks once adds up to their total.
proof fn Ledger.talks_through_add_up(self, go_between: Firm, dealer: Firm, talks: [Talk]) {
  require @keys_talks_by_id(), are_distinct(talks)
  require @lists(talks, talk => talk.via == go_between and talk.has_dealer(dealer))
  claim talks.sum(talk => talk.grams) == @grams_through(go_between, dealer)

  spec entries = @talks.contents().entry_list()
  prove every it in entries { identical(@talks.contents().get(it.key), some(it.value)) }
  prove every id: Int { identical(@talks.contents().get(id), @talks.row(id)) }
  listed_talks_add_up(@talks.contents(), talks)
  sum_same(
    entries,
    it => if talks.any(talk => talk.id() == it.key) { it.value.grams } else { 0 },
    it => if it.value.via == go_between and it.value.has_dealer(dealer) {
      it.value.grams
    } else {
      0
    },
  )
}

proof fn listed_talks_add_up(rows: SpecMap<Int, Talk>, talks: [Talk]) {
  require are_distinct(talks), every talk in talks { identical(rows.get(talk.id()), some(talk)) }
  claim talks.sum(talk => talk.grams)
    == rows.entry_list()
      .sum(it => if talks.any(talk => talk.id() == it.key) { it.value.grams } else { 0 })

  last = talks.last() else return
  rest = talks[..talks.size - 1]
  listed_talks_add_up(rows, rest)
  at = rows.entry_list().find_where(it => it.key == last.id()) else return
  sum_differs_at(
    rows.entry_list(),
    at,
    it => if talks.any(talk => talk.id() == it.key) { it.value.grams } else { 0 },
    it => if rest.any(talk => talk.id() == it.key) { it.value.grams } else { 0 },
  )
}

// A firm that's neither buying nor selling holds room only by standing between.
pub proof fn Ledger.only_stands_between(self, firm: Firm, other: Firm) {
  require every id: Int { not (@talks.row(id) is some(talk) and talk.has_dealer(firm)) }
  claim @grams_in_talks(firm, other) == @grams_through(firm, other)
  claim if not @has_link(firm, other) { @grams_through(firm, other) == 0 }

  @talks_add_up(firm, other)
  spec entries = @talks.contents().entry_list()
  prove every it in entries { identical(@talks.contents().get(it.key), some(it.value)) }
  prove every id: Int { identical(@talks.contents().get(id), @talks.row(id)) }
  sum_same(
    entries,
    it => if it.value.links(firm, other) { it.value.grams } else { 0 },
    it => if it.value.via == firm and it.value.has_dealer(other) { it.value.grams } else { 0 },
  )
}

pub proof fn Ledger.talks_through_are_counted(self, firm: Firm, other: Firm) {
  claim @grams_through(firm, other) <= @grams_in_talks(firm, other)
  claim every id: Int {
    if @talks.row(id) is some(talk) and talk.via == firm and talk.has_dealer(other) {
      @grams_through(firm, other) >= talk.grams
    }
  }

  spec entries = @talks.contents().entry_list()
  prove @grams_through(firm, other)
    == entries.sum(it => if it.value.via == firm and it.value.has_dealer(other) {
      it.value.grams
    } else {
      0
    })

  prove every it in entries { identical(@talks.contents().get(it.key), some(it.value)) }
  prove every id: Int { identical(@talks.contents().get(id), @talks.row(id)) }
  sum_le(
    entries,
    it => if it.value.via == firm and it.value.has_dealer(other) { it.value.grams } else { 0 },
    it => if it.value.links(firm, other) { it.value.grams } else { 0 },
  )
}

proof fn Ledger.deals_add_up(self, a: Firm, b: Firm) {
  claim every key: (Firm, Int) {
    if @deals.row(key) is some(deal) and deal.firm == a and deal.other == b {
      @grams_in_deals(a, b) >= deal.grams - deal.settled()
    }
  }

  prove @grams_in_deals(a, b)
    == @deals.contents().entry_list().sum(it => if it.value.firm == a and it.value.other == b {
      max(it.value.grams - it.value.mine, it.value.grams - it.value.theirs)
    } else {
      0
    })

  prove every it in @deals.contents().entry_list() {
    identical(@deals.contents().get(it.key), some(it.value))
  }

  prove every key: (Firm, Int) { identical(@deals.contents().get(key), @deals.row(key)) }
}

// A list that has each of these records once is as long as their count.
proof fn Ledger.unpaired_add_up(self, side: Side, pairing: PairingKey, keys: [(Firm, Int)]) {
  require every key: (Firm, Int) {
    keys.has(key) == (@deals.row(key) is some(it) and it.is_unpaired(side, pairing))
  }

  require keys.all_distinct(key => key)
  claim keys.size == @count_unpaired(side, pairing)

  spec entries = @deals.contents().entry_list()
  prove @count_unpaired(side, pairing)
    == entries.sum(it => if it.value.is_unpaired(side, pairing) { 1 } else { 0 })
  spec counted = entries.filter(it => it.value.is_unpaired(side, pairing)).map(it => it.key)
  prove every key in keys { counted.has(key) }
  pigeonhole(counted, key => key, keys)
  pigeonhole(keys, key => key, counted)
}
