// The windows that slow producers may open when memory is otherwise full. Each active producer has
// an equal share, so that none can use up another's.
must only panic explicitly

import sorted { SortedMap }
import ./producers { Name }
import ./shape { Start }

pub type Reserve {
  // How many windows are shared out.
  pub readonly size: Size,
  // How many each producer has borrowed and not given back.
  debts: Map<Name, Int> = Map(),
  // Each of those windows, with its producer's position in `debts`. That's smaller than its name.
  lent: SortedMap<Start, Int> = SortedMap.new(),
}

pub fn Reserve.new(size: Size) -> Reserve { Reserve { size } }

pub fn Reserve.debt(self, name: Name) -> Int { @debts.get(name) else 0 }

// Whether `count` more windows would keep a producer within its share.
pub fn Reserve.can_lend(self, name: Name, count: Size, active_count: Size) -> Bool {
  (i128(@debt(name)) + count) * active_count <= @size
}

pub fn Reserve.lend(edit self, name: Name, starts: [Start]) {
  position = @debts.position_or_insert(name, 0)
  for start in starts {
    if @lent.put(start, position) is none { @add_to_debt(position, 1) }
  }
}

// Call this when any window has been acknowledged.
pub fn Reserve.give_back(edit self, start: Start) {
  position = @lent.remove(start) else return
  @add_to_debt(position, -1)
  if @lent.is_empty() { @debts = Map() }
}

fn Reserve.add_to_debt(edit self, position: Int, change: Int) {
  if position < 0 or position >= @debts.size { panic("a window's borrower has a debt") }
  edit debt = @debts.value_at(position)
  debt = debt.checked_add(change) else panic("a debt is under 2^63 windows")
}
