fn tops(wishes: [Int]) -> List<Int> { stack(wishes.map(wish => Item { wish, height: 10 }), 0) }

test tops {
  []             => []
  [5, 15, 70]    => [5, 15, 70]
  [50, 50, 50]   => [40, 50, 60]
  [35, 50, 50]   => [35, 45, 55]
  [0, 0, 0, 100] => [0, 10, 20, 100]
  [90, 20]       => [50, 60]
}
