type Borrower = a | b | c
type Slot = Int where 0 <= it <= 7
type Step = lend(Borrower, Slot) | give_back(Slot)

test "a producer can borrow its share, less its own windows that haven't come back" (
  steps: List<Step>,
) {
  var reserve = Reserve(7), owners = Map<Slot, Borrower>()
  for step in steps {
    match step {
      :lend(borrower, start) => if not owners.has(start) {
        reserve.lend(Name(borrower.name), [start])
        owners[start] = borrower
      }
      :give_back(start) => {
        reserve.give_back(start)
        owners.swap_remove(start)
      }
    }

    for borrower in Borrower.all {
      held = owners.count((_, owner) => owner == borrower)
      for count in 1..=3 {
        expect reserve.can_lend(Name(borrower.name), count, 3) == (held + count <= 2)
      }
    }
  }
}
