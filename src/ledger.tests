const megabyte: Effort = 1 << 20

fn chore_of(topic: Name, partition: Partition, effort: Effort) -> Chore {
  Chore { topic, partition, effort }
}

test "debts add up by partition, and are taken once there are enough" {
  var books = Books()
  books.charge(3 * megabyte, [
    chore_of("a", 1, megabyte),
    chore_of("b", 1, megabyte),
    chore_of("a", 1, megabyte),
  ])
  expect not books.is_payment_due()

  books.charge(megabyte, [chore_of("a", 0, megabyte)])
  expect books.is_payment_due()
  debts = books.take_debts()
  expect debts["a"] == Map.of_pairs([(0, megabyte), (1, 2 * megabyte)])
    and debts["b"][1] == megabyte
  expect not books.is_payment_due() and books.take_debts().is_empty()
}

test "appends of any sizes all get a turn, in order, and only so many between two payments" (
  sizes: List<u16>,
) {
  var books = Books()
  efforts = sizes.map(size => 1 + Int(size) * 200)
  var numbers = List<TicketNumber>()
  for effort in efforts {
    numbers.push(books.get_in_line(effort, leaves_debts: true) else panic("a debtor gets a number"))
  }

  var since_payment = 0
  for i, number in numbers {
    if not books.is_turn_of(number) {
      expect books.is_payment_due() and not numbers[i..].any(later => books.is_turn_of(later))
      _ = books.take_debts()
      since_payment = 0
    }

    expect books.is_turn_of(number) and since_payment < 8 * megabyte
    books.charge(efforts[i], [chore_of("t", 0, efforts[i])])
    since_payment += efforts[i]
  }
}

test "appends that leave no debts wait only if they're a crowd, and debtors are waiting too" {
  var books = Books()
  expect books.get_in_line(8 * megabyte, leaves_debts: true) == 0
  for _ in 0..99 {
    expect books.get_in_line(megabyte, leaves_debts: false) is none
  }

  for payment in 0..2 {
    expect books.get_in_line(8 * megabyte, leaves_debts: true) is some(number)
      and not books.is_turn_of(number)
    expect books.get_in_line(megabyte, leaves_debts: false) is none
    expect books.get_in_line(megabyte, leaves_debts: false) == (16 + 9 * payment) * megabyte

    books.charge(8 * megabyte, [])
    _ = books.take_debts()
  }

  expect books.get_in_line(megabyte, leaves_debts: false) is none
}
