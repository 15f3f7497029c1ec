import ./grid { cut }
import ./samples { fork }

fn stretches_at(levels: [Level]) -> List<Stretch> { failing_stretches(cut(fork(), 100), levels, 5) }

fn spans(stretch: Stretch) -> List<(Int, Int, Int)> {
  stretch.parts.map(part => (part.reach, part.start, part.end))
}

test "a stretch runs through a junction and up both arms" {
  [stretch] = stretches_at([9, 4, 3, 9, 1, 2, 9]) else panic("expected one stretch")
  expect spans(stretch) == [(0, 83, 250), (1, 100, 200), (2, 0, 100)]
  expect stretch.length() == 367 and stretch.lowest == 1
}

test "neighbours in the list that don't touch in the stream stay apart" {
  expect stretches_at([9, 9, 4, 4, 9, 9, 9]).map(stretch => spans(stretch))
    == [[(0, 166, 250)], [(1, 0, 100)]]
}

test "a cell that's exactly at the limit passes" {
  expect stretches_at([5, 5, 5, 5, 5, 5, 5]) == []
}

test "every pattern of failing cells is covered exactly, in as few stretches as touch" {
  cells = cut(fork(), 100)
  for pattern in 0..128 {
    levels: List<Level> = List.filled_by(7, i => if (pattern >> i) % 2 == 1 { i % 5 } else { 5 })
    stretches = stretches_at(levels)
    for at, cell in cells {
      covering = stretches.filter(stretch => stretch.parts.any(part => {
        part.reach == cell.reach and part.start <= cell.start and cell.end() <= part.end
      }))

      expect covering.size == if levels[at] < 5 { 1 } else { 0 }
      expect covering.all(stretch => stretch.lowest <= levels[at])
    }

    // In a tree, each link between two failing cells makes one piece fewer.
    links = [(0, 1), (1, 2), (2, 5), (3, 4), (4, 5), (5, 6)]
    joins = links.count(((a, b)) => levels[a] < 5 and levels[b] < 5)
    expect stretches.size == levels.count(level => level < 5) - joins
  }
}
