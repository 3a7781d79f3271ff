// However an amount is written, in either file, it's read exactly or else refused.
import ./contract { Money }
import ./log
import ./samples { contract_text }

type Places = Int where 0 <= it <= 6
type Cents = Int where 0 <= it <= 99

// What the example's milestone at this position costs, once its amount is written this way.
fn milestone_amount(at: Size, written: Str) -> Money? {
  source = contract_text.replace(["8000", "24500.50"][at], written)
  agreed = contract.parse(source) catch e {
    expect "{e}" == "\"milestones[{at}].amount\": must have at most 2 digits after the point"
    return none
  }

  agreed.milestones[at].amount
}

fn quoted_amount(written: Str) -> Money? {
  source = `{"date": "2027-05-05", "event": "quote", "objection": "A", "amount": ` + written + "}"
  lines = log.parse(source) catch e {
    expect "{e}" == `line 1: "amount": must have at most 2 digits after the point`
    return none
  }

  :quote(quote) = lines[0].entry else panic("it's a quote")
  quote.amount
}

fn expect_read_as(written: Str, expected: Money?) {
  expect milestone_amount(0, written) == expected and milestone_amount(1, written) == expected
  expect quoted_amount(written) == expected
}

test "an amount is read just if it has at most two digits after its point" (
  whole: u32,
  cents: Cents,
  places: Places,
) {
  digits = "{cents.zero_pad(2)}0000"
  number = if places == 0 { "{whole}" } else { "{whole}.{digits[..places]}" }
  expected: Money? = match places {
    0 => Money.units(Int(whole) * 100)
    1 => Money.units(Int(whole) * 100 + cents / 10 * 10)
    2 => Money.units(Int(whole) * 100 + cents)
    else => none
  }

  expect_read_as(number, expected)
  expect_read_as("\"{number}\"", expected)
}

test "an exponent's digits don't count, and an escaped digit does" {
  expect_read_as(each("8e3", "8.0e3", "8.00E+003"), 8000)
  expect_read_as(`"8.\u00350"`, 8.50)
  expect_read_as(each("8.000e3", "8.000E0", `"8.\u003000"`, `"8\u002e000"`), none)
}
