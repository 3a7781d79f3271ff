// The prices that the agency has quoted, and what it has invoiced.
import time { Date }
import ./contract { Id }
import ./log { Invoice, Item, Quote }

// The invoice that an item is on.
internal data Charge { invoice: Id, date: Date }

internal type Ledger {
  // Each extra's latest quote, by its objection's id, in the order of their first quotes.
  internal readonly quotes: Map<Id, Quote> = Map(),
  internal readonly invoice_ids: Set<Id> = Set(),
  internal readonly charges: Map<Item, Charge> = Map(),
}

internal fn Ledger.new() -> Ledger { Ledger {} }

internal fn Ledger.add_quote(edit self, quote: Quote) { @quotes[quote.objection] = quote }

internal fn Ledger.add_invoice(edit self, invoice: Invoice) {
  @invoice_ids.add(invoice.id)
  for item in invoice.items() {
    @charges[item] = Charge { invoice: invoice.id, date: invoice.date }
  }
}
