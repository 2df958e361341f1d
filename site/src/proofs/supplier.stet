part of supplier

// A stretch's months all count towards the scale, or none of them does.
proof fn months_follow_their_stretch(account: Account, sent: [Bill], first: Month, last: Month) {
  require account.could_have_sent(sent), last < sent.size < month_count
  require first == gap_start(sent[..last]), sent[last].is_read()

  spec (stretch, a_year_ago) = (sent[first..last + 1], account.last_year[first..last + 1])
  spec counts = not a_year_ago.has(0)
  claim every month in first..=last { account.sets_scale(sent, month) == counts }
  claim account.compared_now(sent, last + 1)
    == account.compared_now(sent, first) + if counts { billed_units(stretch) } else { 0 }
  claim account.compared_then(sent, last + 1)
    == account.compared_then(sent, first) + if counts { a_year_ago.sum() } else { 0 }

  run_is_compared_whole(account, sent, first, last + 1, counts)
}

proof fn run_is_compared_whole(account: Account, sent: [Bill], from: Size, to: Size, counts: Bool) {
  require account.could_have_sent(sent), from <= to <= sent.size < month_count
  require every month in from..to { account.sets_scale(sent, month) == counts }
  claim account.compared_now(sent, to)
    == account.compared_now(sent, from) + if counts { billed_units(sent[from..to]) } else { 0 }
  claim account.compared_then(sent, to)
    == account.compared_then(sent, from)
      + if counts { account.last_year[from..to].sum() } else { 0 }
  decreases to

  if from < to { run_is_compared_whole(account, sent, from, to - 1, counts) }
}

// With an empty month in the gap, the way of spreading has no say in the bill that ends it.
pub proof fn method_has_no_say(
  one: Account,
  other: Account,
  sent: [Bill],
  others: [Bill],
  last: Month,
  reading: Reading?,
  empty: Month,
) {
  require one.last_year == other.last_year, last < sent.size, last < others.size
  require one.could_have_sent(sent[..last]),
    identical(sent[last], one.next_bill(sent[..last], reading))
  require other.could_have_sent(others[..last]),
    identical(others[last], other.next_bill(others[..last], reading))

  spec start = gap_start(sent[..last])

  require start == gap_start(others[..last]), start <= empty <= last, one.last_year[empty] == 0
  require identical(sent[start..last], others[start..last])
  require one.last_reading(sent[..last]) == other.last_reading(others[..last])
  require sent[last].basis == others[last].basis

  claim identical(sent[last], others[last])

  prove identical(one.weights(start, last), other.weights(start, last))
}
