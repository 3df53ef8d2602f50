// Takes a position for each list of those to avoid.
fn choices(size: Size, avoided: [List<Size>]) -> List<Size> {
  var untried = Untried(size), chosen = List<Size>()
  for avoid in avoided {
    index = untried.choose(position => avoid.has(position))
    untried.remove(index)
    chosen.push(index)
    expect untried.count() == size - chosen.size
    for position in 0..=size {
      expect untried.has(position) == (position < size and not chosen.has(position))
    }
  }

  chosen
}

test "with nothing to avoid, positions are taken in order" {
  expect choices(3, [[], [], []]) == [0, 1, 2]
}

test "a position that was passed over is taken as soon as it's no longer avoided" {
  expect choices(4, [[0, 1], [0], [0], []]) == [2, 1, 3, 0]
}

test "if all that are left are avoided, the earliest is taken" {
  expect choices(4, [[0, 1, 2, 3], [1, 2], [1, 2], [2]]) == [0, 3, 1, 2]
}
