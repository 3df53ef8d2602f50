// The positions of the alternatives that a request hasn't tried yet.

// Of the `total`, they're all those from `reached` on, and the earlier ones in `passed_over`. So a
// request that goes in order allocates nothing here.
pub type Untried { pub readonly total: Size, reached: Size = 0, passed_over: List<Size> = [] }
  claim @passed_over.size <= @reached <= @total
  claim every index in @passed_over { index < @reached }
  claim every i in 0..@passed_over.size {
    every j in 0..i { @passed_over[j] < @passed_over[i] }
  }

pub fn Untried.new(total: Size) -> Untried { Untried { total } }

pub fn Untried.has(self, index: Size) -> Bool {
  if index < @reached { @passed_over.has(index) } else { index < @total }
}

pub fn Untried.count(self) -> Int { @passed_over.size + (@total - @reached) }

// Returns the earliest untried position that isn't to be avoided, or the earliest of all if they
// all are.
pub fn Untried.choose(self, should_avoid: fn(Size) -> Bool) -> Size {
  proved require @count() > 0

  claim @has(result) and result < @total
  claim every index: Size {
    if @has(index) {
      if should_avoid(result) {
        should_avoid(index) and result <= index
      } else {
        should_avoid(index) or result <= index
      }
    }
  }

  for index in @passed_over {
    if not should_avoid(index) { return index }
  }

  for index in @reached..@total {
    if not should_avoid(index) { return index }
  }

  @passed_over.first() else @reached
}

pub fn Untried.remove(edit self, index: Size) {
  require index < @total
  proved require @has(index)

  claim @total == old @total and @count() == (old self).count() - 1
  claim every other: Size { @has(other) == (other != index and (old self).has(other)) }

  if @passed_over.find(index) is some(position) {
    @passed_over.remove(position)
  } else {
    for earlier in @reached..index { @passed_over.push(earlier) }
    @reached = index + 1
  }
}
