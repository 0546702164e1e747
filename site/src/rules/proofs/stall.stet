// The day's lines come to the same sum whether they're added by wheel or by receipt.
part of stall

proof fn adds_up_by_wheel(stall: Stall) {
  claim stall.wheels.entry_list().sum(entry => stall.lines.sum(line => cents_from(entry.key, line)))
    == stall.lines.sum(cents)

  sum_by_rows_or_columns(
    stall.wheels.entry_list(),
    stall.lines,
    (entry, line) => cents_from(entry.key, line),
    entry => stall.lines.sum(line => cents_from(entry.key, line)),
    cents,
  )
}

spec fn cents_up_to(last: Int, how: Settled, stall: Stall, line: Line) -> Int {
  if 1 <= line.receipt <= last and how_settled(line.receipt, stall) == how {
    cents(line)
  } else {
    0
  }
}

proof fn one_more_receipt(last: Int, how: Settled, stall: Stall, lines: [Line]) {
  require last >= 1
  claim lines.sum(line => cents_up_to(last, how, stall, line))
    == lines.sum(line => cents_up_to(last - 1, how, stall, line))
      + (if how_settled(last, stall) == how {
        lines.filter(line => line.receipt == last).sum(cents)
      } else {
        0
      })

  if lines.size > 0 { one_more_receipt(last, how, stall, lines[..lines.size - 1]) }
}

proof fn adds_up_by_receipt(how: Settled, stall: Stall, receipts: [Receipt]) {
  require every i, receipt in receipts {
    receipt.number == i + 1 and receipt.lines == lines_on(i + 1, stall)
  }

  claim receipts
      .filter(receipt => how_settled(receipt.number, stall) == how)
      .sum(receipt => receipt.lines.sum(cents))
    == stall.lines.sum(line => cents_up_to(receipts.size, how, stall, line))

  if receipts.size > 0 {
    adds_up_by_receipt(how, stall, receipts[..receipts.size - 1])
    one_more_receipt(receipts.size, how, stall, stall.lines)
  }
}

proof fn each_line_is_settled_one_way(stall: Stall) {
  claim stall.lines.sum(cents)
    == cents_settled(:in_cash, stall)
      + cents_settled(:by_card, stall)
      + unpaid_lines(stall).sum(cents)
}
