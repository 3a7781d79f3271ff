// The prices that the agency has quoted, and what it has invoiced.
import time { Date }
import ./contract { Id }
import ./log { Invoice, Item, Quote }

// The invoice that an item is on.
internal data Charge { invoice: Id, date: Date }

internal type Ledger {
  // Each extra's latest quote, by its objection's id, in the order of their first quotes.
  internal readonly quotes: Map<Id, Quote> = Map(),
  internal readonly invoice_ids: Set<Id> = Set(),
  internal readonly charges: Map<Item, Charge> = Map(),
}

internal fn Ledger.new() -> Ledger { Ledger {} }

internal fn Ledger.add_quote(edit self, quote: Quote) {
  claim @is_after_quote(old self, quote)

  @quotes[quote.objection] = quote
}

internal fn Ledger.add_invoice(edit self, invoice: Invoice) {
  claim @is_after_invoice(old self, invoice)

  @invoice_ids.add(invoice.id)
  items = invoice.items()
  charge = Charge { invoice: invoice.id, date: invoice.date }
  for at, item in items {
    invariant every other: Item {
      @charges.get(other) == if items[..at].has(other) { charge } else { (old @charges).get(other) }
    }

    @charges[item] = charge
  }
}

// The rest of this file is for the claims above, and never runs.

internal spec fn Ledger.is_after_quote(self, before: Ledger, quote: Quote) -> Bool {
  identical(@invoice_ids, before.invoice_ids)
    and identical(@charges, before.charges)
    and every id: Id {
      @quotes.get(id) == if id == quote.objection { quote } else { before.quotes.get(id) }
    }
}

internal spec fn Ledger.is_after_invoice(self, before: Ledger, invoice: Invoice) -> Bool {
  charge = Charge { invoice: invoice.id, date: invoice.date }
  identical(@quotes, before.quotes)
    and (every id: Id {
      @invoice_ids.has(id) == (id == invoice.id or before.invoice_ids.has(id))
    })
    and every item: Item {
      @charges.get(item) == if invoice.names(item) { charge } else { before.charges.get(item) }
    }
}
