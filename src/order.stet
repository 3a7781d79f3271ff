// The order in which a replay reads the log. Logs are pasted together, so an objection can stand
// above the delivery that it answers.
import ./calendar { Day }
import ./contract { Id }
import ./log { Line, Objection }

// Where a line is read: on its day, at a position in the log or just below it.
data Place { day: Day, position: Size, is_below: Bool = false }

Place is Ordered

// One part of a deliverable, or all of them if `part` is none.
data Delivered { deliverable: Id, part: Id? = none }

type FirstDeliveries = Map<Delivered, Place>

// The position of the delivery that an objection moves below, by the objection's day and id.
type Moves = Map<(Day, Id), Size>

// Lines are read by date, and those of one day keep their order, with one exception. An objection
// above its part's first delivery is read just below it, along with the lines that answer it.
internal fn as_read(lines: [Line]) -> List<Line> {
  claim result.size == lines.size and is_permutation(result, lines)
  claim every later, line in result {
    every earlier in 0..later { day_of(result[earlier]) <= day_of(line) }
  }

  claim every at, line in result {
    if line.entry is :objection(objection) and is_delivered_in_time(objection, lines) {
      any above in 0..at { result[above].entry.delivers_part_of(objection) }
    }
  }

  positions = sorted_positions(places_of(lines))
  in_order = List.filled_by(lines.size, at => lines[positions[at]])

  // Reordering the positions reorders the lines.
  proof permutation_map(positions, range_list(0, lines.size), at => lines[at])
  prove identical(range_list(0, lines.size).map(at => lines[at]), lines)
  prove identical(positions.map(at => lines[at]), in_order)
  in_order
}

// Those that share a place keep their order.
fn sorted_positions(places: [Place]) -> List<Int> {
  claim result.size == places.size and every position in result { 0 <= position < places.size }
  claim is_permutation(result, range_list(0, places.size))
  claim every later, position in result {
    every earlier in 0..later { places[result[earlier]].day <= places[position].day }
  }

  claim every at, position in result {
    every other in 0..places.size {
      if places[other] < places[position] {
        any above in 0..at { result[above] == other }
      }
    }
  }

  List.filled_by(places.size, at => at).sorted_by(at => places[at])
}

fn day_of(line: Line) -> Day { line.entry.date().day_number() }

fn places_of(lines: [Line]) -> List<Place> {
  claim result.size == lines.size and every at, line in lines { result[at].day == day_of(line) }
  claim every at, line in lines {
    if line.entry is :objection(objection) and is_delivered_in_time(objection, lines) {
      any above in 0..lines.size {
        lines[above].entry.delivers_part_of(objection) and result[above] < result[at]
      }
    }
  }

  firsts = first_deliveries(lines)
  moves = moves_of(lines, firsts)
  List.filled_by(lines.size, at => place_of(lines[at], at, firsts, moves))
}

fn place_of(line: Line, at: Size, firsts: FirstDeliveries, moves: Moves) -> Place {
  day = day_of(line)
  delivery = match line.entry {
    :objection(objection) => first_delivery_on_its_day(objection, firsts)
    :fix(closing) | :withdrawal(closing) => moves.get((day, closing.objection))
    :quote(quote) => moves.get((day, quote.objection))
    :approval(approval) => moves.get((day, approval.objection))
    :delivery(_) | :sign_off(_) | :launch(_) | :invoice(_) => none
  }

  if delivery is some(position) and at < position { return Place { day, position, is_below: true } }
  Place { day, position: at }
}

fn moves_of(lines: [Line], firsts: FirstDeliveries) -> Moves {
  var moves: Moves = Map()
  for at, line in lines {
    if line.entry is :objection(objection)
        and first_delivery_on_its_day(objection, firsts) is some(position)
        and at < position {
      // The fixes of a repeated id go with the later one, so that it's the repeat that's refused.
      key = (day_of(line), objection.id)
      moves[key] = max(moves.get(key) else position, position)
    }
  }

  moves
}

// The position of the first delivery of the objection's part, if that was on the objection's day.
fn first_delivery_on_its_day(objection: Objection, firsts: FirstDeliveries) -> Size? {
  whole = firsts.get(Delivered { deliverable: objection.deliverable })
  named = firsts.get(Delivered { deliverable: objection.deliverable, part: objection.part })
  first = match (whole, named) {
    (some(one), some(other)) => min(one, other)
    (some(only), none) | (none, some(only)) => only
    (none, none) => return none
  }

  if first.day == objection.date.day_number() { first.position } else { none }
}

fn first_deliveries(lines: [Line]) -> FirstDeliveries {
  claim every delivered, place in result { is_delivered_at(lines, delivered, place) }
  claim every line in lines { is_noted(line, result) }

  var firsts: FirstDeliveries = Map()
  for at, line in lines {
    place = Place { day: day_of(line), position: at }
    handed_over = delivered_by(line)
    for count, delivered in handed_over {
      invariant every other, first in firsts { is_delivered_at(lines, other, first) }
      invariant every done in 0..at { is_noted(lines[done], firsts) }
      invariant every done in 0..count {
        firsts.get(handed_over[done]) is some(first) and first.day <= place.day
      }

      firsts[delivered] = min(firsts.get(delivered) else place, place)
    }
  }

  firsts
}

fn delivered_by(line: Line) -> List<Delivered> {
  claim every delivered: Delivered { result.has(delivered) == names(line, delivered) }

  :delivery(delivery) = line.entry else return []
  parts = delivery.parts else return [Delivered { deliverable: delivery.deliverable }]
  parts.map(part => Delivered { deliverable: delivery.deliverable, part })
}

// The rest of this file is for the claims above, and never runs.

// Whether the objection's part is delivered on the objection's day or before it.
internal spec fn is_delivered_in_time(objection: Objection, lines: [Line]) -> Bool {
  any line in lines {
    line.entry.delivers_part_of(objection) and day_of(line) <= objection.date.day_number()
  }
}

spec fn names(line: Line, delivered: Delivered) -> Bool {
  line.entry is :delivery(delivery)
    and delivery.deliverable == delivered.deliverable
    and match delivery.parts {
      some(listed) => delivered.part is some(part) and listed.has(part)
      none => delivered.part is none
    }
}

spec fn is_delivered_at(lines: [Line], delivered: Delivered, place: Place) -> Bool {
  lines.get(place.position) is some(line)
    and names(line, delivered)
    and place.day == day_of(line)
    and not place.is_below
}

spec fn is_noted(line: Line, firsts: FirstDeliveries) -> Bool {
  every delivered: Delivered {
    if names(line, delivered) {
      firsts.get(delivered) is some(first) and first.day <= day_of(line)
    }
  }
}
