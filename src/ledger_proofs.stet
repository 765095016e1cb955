// Facts about the ledger's totals. The prover follows a table's sum through each edit by itself,
// but what a sum says about one row, or about another sum, has to be shown from the list of
// entries.
part of ledger

// A table's sum is over a list of its entries, but the claims find a row by its key. The prover
// needs to be told that those are the same rows.
proof fn entries_are_rows<K: store.SavedKey, V: Copy + Owned, In: store.Place<V>, By: store.Indexes<K, V>>(
  table: store.Table<K, V, In, By>,
) {
  claim every it in table.contents().entry_list() {
    identical(table.contents().get(it.key), some(it.value))
  }

  claim every key: K { identical(table.contents().get(key), table.row(key)) }
}

// ## Talks

// A total covers each of the talks that pass its test, and is 0 if there are none.
proof fn Ledger.total_covers_each(self, test: pure fn(Talk) -> Bool) {
  claim @grams_where(test) >= 0
  claim if not any id: Int { @talks.row(id) is some(talk) and test(talk) } {
    @grams_where(test) == 0
  }

  claim every id: Int {
    if @talks.row(id) is some(talk) and test(talk) { @grams_where(test) >= talk.grams }
  }

  entries_are_rows(@talks)
  prove @grams_where(test) == @talks.contents().entry_list().sum(it => grams_if(it.value, test))
}

// A test that more talks pass has a total that's at least as large.
proof fn Ledger.wider_total_is_larger(
  self,
  narrow: pure fn(Talk) -> Bool,
  wide: pure fn(Talk) -> Bool,
) {
  require every id: Int {
    if @talks.row(id) is some(talk) and narrow(talk) { wide(talk) }
  }

  claim @grams_where(narrow) <= @grams_where(wide)

  entries_are_rows(@talks)
  sum_le(
    @talks.contents().entry_list(),
    it => grams_if(it.value, narrow),
    it => grams_if(it.value, wide),
  )
}

proof fn Ledger.talks_add_up(self, a: Firm, b: Firm) {
  claim @grams_in_talks(a, b) >= 0
  claim if not @has_link(a, b) { @grams_in_talks(a, b) == 0 }
  claim every id: Int {
    if @talks.row(id) is some(talk) and talk.links(a, b) { @grams_in_talks(a, b) >= talk.grams }
  }

  @total_covers_each(talk => talk.links(a, b))
}

// The talks that a firm stands in are among those that use its room.
pub proof fn Ledger.talks_through_are_counted(self, firm: Firm, other: Firm) {
  claim @grams_through(firm, other) <= @grams_in_talks(firm, other)

  @wider_total_is_larger(talk => talk.is_stood_in(firm, other), talk => talk.links(firm, other))
}

// A firm that's neither buying nor selling holds room only by standing between.
pub proof fn Ledger.only_stands_between(self, firm: Firm, other: Firm) {
  require every id: Int { not (@talks.row(id) is some(talk) and talk.has_dealer(firm)) }
  claim @grams_in_talks(firm, other) == @grams_through(firm, other)
  claim if not @has_link(firm, other) { @grams_through(firm, other) == 0 }

  @talks_add_up(firm, other)
  @talks_through_are_counted(firm, other)
  @wider_total_is_larger(talk => talk.links(firm, other), talk => talk.is_stood_in(firm, other))
}

// A list that has each of the talks that pass a test once adds up to their total.
proof fn Ledger.listed_talks_add_up(self, talks: [Talk], test: pure fn(Talk) -> Bool) {
  require @keys_talks_by_id(), are_distinct(talks), @lists(talks, test)
  claim talks.sum(talk => talk.grams) == @grams_where(test)

  entries_are_rows(@talks)
  listed_rows_add_up(@talks.contents(), talks)
  sum_same(
    @talks.contents().entry_list(),
    it => grams_if_listed(it, talks),
    it => grams_if(it.value, test),
  )
}

// This goes by induction on the list, since each talk in it adds one entry to the sum.
proof fn listed_rows_add_up(rows: SpecMap<Int, Talk>, talks: [Talk]) {
  require are_distinct(talks), every talk in talks { identical(rows.get(talk.id()), some(talk)) }
  claim talks.sum(talk => talk.grams) == rows.entry_list().sum(it => grams_if_listed(it, talks))

  last = talks.last() else return
  rest = talks[..talks.size - 1]
  listed_rows_add_up(rows, rest)
  at = rows.entry_list().find_where(it => it.key == last.id()) else return
  sum_differs_at(
    rows.entry_list(),
    at,
    it => grams_if_listed(it, talks),
    it => grams_if_listed(it, rest),
  )
}

spec fn grams_if_listed(entry: MapEntry<Int, Talk>, talks: [Talk]) -> Int {
  if talks.any(talk => talk.id() == entry.key) { entry.value.grams } else { 0 }
}

// ## Deals

// Two firms' total covers what's unsettled of each of their deals.
proof fn Ledger.deals_add_up(self, a: Firm, b: Firm) {
  claim every key: (Firm, Int) {
    if @deals.row(key) is some(deal) and deal.firm == a and deal.other == b {
      @grams_in_deals(a, b) >= deal.grams - deal.settled()
    }
  }

  entries_are_rows(@deals)
  prove @grams_in_deals(a, b) == @deals.contents().entry_list().sum(it => it.value.counts_for(a, b))
}

// A list that has each of these records once is as long as their count.
proof fn Ledger.unpaired_add_up(self, side: Side, pairing: PairingKey, keys: [(Firm, Int)]) {
  require every key: (Firm, Int) {
    keys.has(key) == (@deals.row(key) is some(it) and it.is_unpaired(side, pairing))
  }

  require keys.all_distinct(key => key)
  claim keys.size == @count_unpaired(side, pairing)

  spec entries = @deals.contents().entry_list()
  prove @count_unpaired(side, pairing)
    == entries.sum(it => if it.value.is_unpaired(side, pairing) { 1 } else { 0 })
  spec counted = entries.filter(it => it.value.is_unpaired(side, pairing)).map(it => it.key)
  prove every key in keys { counted.has(key) }
  pigeonhole(counted, key => key, keys)
  pigeonhole(keys, key => key, counted)
}
