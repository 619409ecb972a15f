// Finds a figure that's only just enough. More isn't always better, since a higher limit or an
// earlier start can let another campaign get in the way. So there may be several such figures.

// Given one figure that's enough and one that isn't, returns one that's enough while the next one
// toward `short` isn't.
pub fn bisect(enough: Int, short: Int, is_enough: fn(Int) -> Bool) -> Int {
  var good = enough, bad = short
  while (bad - good).abs() > 1 {
    middle = good + (bad - good) / 2
    if is_enough(middle) { good = middle } else { bad = middle }
  }

  good
}
