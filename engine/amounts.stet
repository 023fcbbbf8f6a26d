// An amount for each number below some size. Most are zero, so it lists the others, and can visit
// or clear them without looking at the rest.

pub type Amounts { pub readonly of: List<Size>, pub readonly nonzero: List<Size> }
  claim every number, amount in @of { amount == 0 or @nonzero.has(number) }
  claim every number in @nonzero { number < @of.size and @of[number] > 0 }
  claim every later in 0..@nonzero.size { not @nonzero[..later].has(@nonzero[later]) }

pub fn Amounts.new(size: Size) -> Amounts {
  claim result.of.size == size

  Amounts { of: List.filled(size, Size(0)), nonzero: [] }
}

// Makes an amount at least this large, and returns true if it wasn't already.
pub fn Amounts.raise(edit self, number: Size, amount: Int) -> ignorable Bool {
  proved require number < @of.size and amount <= Size.largest()
  claim never panics
  claim result == (amount > (old @of)[number])
  claim @of == (old @of).with_item_at(number, max((old @of)[number], amount))

  if amount <= @of[number] { return false }
  if @of[number] == 0 { @nonzero.push(number) }
  @of[number] = amount
  true
}

pub fn Amounts.clear(edit self) {
  claim never panics
  claim @of.size == old @of.size and every amount in @of { amount == 0 }

  for number in @nonzero { @of[number] = 0 }

  @nonzero.clear()
}
