// Facts about the ledger's totals.
part of ledger

proof fn Ledger.talks_add_up(self, a: Firm, b: Firm) {
  claim @grams_in_talks(a, b) >= 0
  claim if not @has_link(a, b) { @grams_in_talks(a, b) == 0 }
  claim every id: Int {
    if @talks.row(id) is some(talk) and talk.links(a, b) { @grams_in_talks(a, b) >= talk.grams }
  }

  prove @grams_in_talks(a, b) == @talks.contents()
    .entry_list()
    .sum(it => if it.value.links(a, b) { it.value.grams } else { 0 })
  prove every it in @talks.contents().entry_list() {
    identical(@talks.contents().get(it.key), some(it.value))
  }

  prove every id: Int { identical(@talks.contents().get(id), @talks.row(id)) }
}
