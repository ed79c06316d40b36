// Finds the changes to one sign that would give a text a restoration.
import ./calendar { Day, Value }
import ./conflicts { fits_apart_from }
import ./passage { Passage, TextSign, could_read }
import ./restorations { Restorer }
import ./spans { Span }

// There would be a restoration if this sign alone were read as any one of these values.
pub data Correction { sign: TextSign, values: List<Value> }

// Whether some restoration has this value for this sign, and fits all the other signs.
pub spec fn would_fit(text: Passage, span: Span, sign: TextSign, value: Value) -> Bool {
  opaque

  claim text.has(sign) or not result

  text.has(sign) and any days: List<Day> {
    fits_apart_from(text, sign, span, days) and could_read(days, sign, [value])
  }
}

pub spec fn is_offered(offers: [Correction], sign: TextSign, value: Value) -> Bool {
  any offer in offers { offer.sign == sign and offer.values.has(value) }
}

pub fn find(text: Passage, span: Span) -> List<Correction> {
  claim every sign: TextSign {
    every value: Value {
      is_offered(result, sign, value) == would_fit(text, span, sign, value)
    }
  }

  var restorer = Restorer.new(span), offers = List<Correction>()
  signs = text.signs()
  for at, sign in signs {
    invariant every tried: TextSign {
      every value: Value {
        is_offered(offers, tried, value)
          == (signs[..at].has(tried) and would_fit(text, span, tried, value))
      }
    }

    values = values_that_fit(edit restorer, text, sign)
    if not values.is_empty() { offers.push(Correction { sign, values }) }
  }

  offers
}

fn values_that_fit(edit restorer: Restorer, text: Passage, sign: TextSign) -> List<Value> {
  proved require text.has(sign)
  claim every value: Value {
    result.has(value) == would_fit(text, restorer.span, sign, value)
  }

  claim restorer.span == old restorer.span

  spared = text.without([sign])
  proof conflicts.changing_one_sign(text, spared, sign, restorer.span)
  if not restorer.can_restore(spared, sign.date()) { return [] }

  proof only_possible_values_fit(text, restorer.span, sign)
  var values = List<Value>()
  for tried in sign.lowest()..sign.highest() + 1 {
    if fits_if_read_as(edit restorer, text, sign, tried) { values.push(tried) }
  }

  values
}

fn fits_if_read_as(edit restorer: Restorer, text: Passage, sign: TextSign, value: Value) -> Bool {
  proved require text.has(sign), sign.lowest() <= value <= sign.highest()
  claim result == would_fit(text, restorer.span, sign, value)
  claim restorer.span == old restorer.span

  var mended = copy text
  mended.read_as(sign, [value])
  proof conflicts.changing_one_sign(text, mended, sign, restorer.span)
  restorer.can_restore(mended, sign.date())
}

proof fn only_possible_values_fit(text: Passage, span: Span, sign: TextSign) {
  claim every value: Value {
    if would_fit(text, span, sign, value) { sign.lowest() <= value <= sign.highest() }
  }
}
