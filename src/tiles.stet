// Builds the constants that the vector readers need.

// Repeats `tile` across 64 lanes.
pub fn tiled<T: Plain>(tile: [T]) -> [T; 64] {
  require tile.size > 0

  var lanes = [tile[0]; 64]
  for k in 0..64 { lanes[k] = tile[k % tile.size] }
  lanes
}

expect tiled([1, 2, 3])[60..] == [1, 2, 3, 1]
