part of supplier

// With an empty month in the gap, the way of spreading has no say in the bill that ends it.
pub proof fn method_has_no_say(
  one: Account,
  other: Account,
  sent: [Bill],
  others: [Bill],
  last: Month,
  reading: Reading?,
  empty: Month,
) {
  require one.last_year == other.last_year, last < sent.size, last < others.size
  require one.could_have_sent(sent[..last]),
    identical(sent[last], one.next_bill(sent[..last], reading))
  require other.could_have_sent(others[..last]),
    identical(others[last], other.next_bill(others[..last], reading))

  spec start = gap_start(sent[..last])

  require start == gap_start(others[..last]), start <= empty <= last, one.last_year[empty] == 0
  require identical(sent[start..last], others[start..last])
  require one.last_reading(sent[..last]) == other.last_reading(others[..last])
  require sent[last].basis.scale == others[last].basis.scale

  claim identical(sent[last], others[last])

  prove identical(one.weights(start, last), other.weights(start, last))
}
