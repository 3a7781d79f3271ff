// Why an entry can't be recorded, and how that's put to the user.
import time
import ./contract { Deliverable }
import ./log { Item }
import ./review

// The cases that begin with `date_` are about a delivery's `review_by`, and not its own date. They
// keep their names because other programs match on them.
pub type Refusal =
  | out_of_order(latest: time.Date)
  | past_the_calendar
  | unknown_deliverable(id: Text)
  | unknown_part(deliverable: Text, id: Text)
  | not_delivered(deliverable: Text, part: Text)
  | criterion_of_another_part(criterion: Text, part: Text)
  | criterion_of_another_deliverable(criterion: Text, deliverable: Text)
  | misspelled_criterion(cited: Text, agreed: Text)
  | unknown_criterion(cited: Text, part: Text)
  | repeated_objection(id: Text)
  | unknown_objection(id: Text)
  | already_closed
  | covered_by_criterion(id: Text, criterion: Text)
  | covered_by_round(id: Text)
  | not_quoted(id: Text)
  | already_approved
  | repeated_invoice(id: Text)
  | empty_invoice(id: Text)
  | unknown_item(Item)
  | repeated_item(Item)
  | already_invoiced(item: Item, invoice: Text)
  | not_invoiceable(Item)
  | date_not_after_delivery
  | date_brought_forward(deliverable: Text, given: time.Date)
  | date_with_nothing_new
  | date_while_undelivered(deliverable: Text, part: Text)
  | date_while_fixes_owed(deliverable: Text)

Refusal is Shown {
  fn text(self) -> Text {
    match self {
      :out_of_order(latest) => "the log has already reached {latest}"
      :past_the_calendar => "a review period from this date would run past the year 9999"
      :unknown_deliverable(id) => "the contract has no deliverable '{id}'"
      :unknown_part(deliverable, id) => "the deliverable '{deliverable}' has no part '{id}'"
      :not_delivered(deliverable, part) =>
        "the part '{part}' of '{deliverable}' hasn't been delivered"
      :criterion_of_another_part(criterion, part) =>
        "the criterion '{criterion}' belongs to the part '{part}'"
      :criterion_of_another_deliverable(criterion, deliverable) =>
        "the criterion '{criterion}' belongs to the deliverable '{deliverable}'"
      :misspelled_criterion(cited, agreed) =>
        "the criterion '{cited}' is written '{agreed}' in the contract"
      :unknown_criterion(cited, part) => "the part '{part}' has no criterion '{cited}'; "
        + "cite one id, or leave the field out for a change request"
      :repeated_objection(id) => "there's already an objection '{id}'"
      :unknown_objection(id) => "no objection '{id}' has been raised yet"
      :already_closed => "that objection has already been fixed or withdrawn"
      :covered_by_criterion(id, criterion) =>
        "the objection '{id}' cites the agreed criterion '{criterion}', so it can't be quoted"
      :covered_by_round(id) => "the objection '{id}' is in an included round, so it can't be quoted"
      :not_quoted(id) => "the objection '{id}' hasn't been quoted"
      :already_approved => "that objection's price has already been approved"
      :repeated_invoice(id) => "there's already an invoice '{id}'"
      :empty_invoice(id) => "the invoice '{id}' names no milestone or extra"
      :unknown_item(item) => "there's no {item}"
      :repeated_item(item) => "the invoice names the {item} twice"
      :already_invoiced(item, invoice) => "the {item} has already been invoiced as '{invoice}'"
      :not_invoiceable(item) => "the {item} can't be invoiced at this point in the log"
      :date_not_after_delivery => "review_by has to be after the delivery's own date"
      :date_brought_forward(deliverable, given) =>
        "review_by can't be before {given}, which has already been given for '{deliverable}'"
      :date_with_nothing_new => "review_by can't be given for parts that are all accepted"
      :date_while_undelivered(deliverable, part) =>
        "review_by can't be given until the part '{part}' of '{deliverable}' is delivered"
      :date_while_fixes_owed(deliverable) =>
        "review_by can't be given while a valid objection to '{deliverable}' is open"
    }
  }
}

// Puts names to the positions in a review's refusal.
internal fn explain(refusal: review.Refusal, deliverable: Deliverable) -> Refusal {
  match refusal {
    :out_of_order => panic("no review is ahead of its project")
    :past_the_calendar => :past_the_calendar
    :not_delivered(part) => :not_delivered(deliverable.id, deliverable.parts[part].id)
    :already_closed => :already_closed
    :already_approved => :already_approved
    :review_by_not_after_delivery => :date_not_after_delivery
    :review_by_brought_forward(review_by) =>
      :date_brought_forward(deliverable.id, time.Date.from_day_number(review_by))
    :review_by_with_nothing_new => :date_with_nothing_new
    :review_by_while_undelivered(part) =>
      :date_while_undelivered(deliverable.id, deliverable.parts[part].id)
    :review_by_while_fixes_owed => :date_while_fixes_owed(deliverable.id)
  }
}
