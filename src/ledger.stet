// The prices that the agency has quoted.
import ./contract { Id }
import ./log { Quote }

internal type Ledger {
  // Each extra's latest quote, by its objection's id, in the order of their first quotes.
  internal readonly quotes: Map<Id, Quote> = Map(),
}

internal fn Ledger.new() -> Ledger { Ledger {} }

internal fn Ledger.add_quote(edit self, quote: Quote) { @quotes[quote.objection] = quote }
