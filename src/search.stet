// Finds a figure that's only just enough. More isn't always better, since a higher limit or an
// earlier start can let another campaign get in the way. So there may be several such figures.

// Given one figure that's enough and one that isn't, returns one that's enough while the next one
// toward `short` isn't.
pub fn bisect(enough: Int, short: Int, is_enough: fn(Int) -> Bool) -> Int {
  var good = enough, bad = short
  while (bad - good).abs() > 1 {
    middle = good + (bad - good) / 2
    if is_enough(middle) { good = middle } else { bad = middle }
  }

  good
}

// Returns `own` if that's enough, or else a higher figure that's enough while one less isn't.
// `ceiling` has to be enough. Doubling takes fewer tries than bisecting from so far away.
pub fn lowest(own: Int, ceiling: Int, is_enough: fn(Int) -> Bool) -> Int {
  require 1 <= own <= ceiling

  var short = own, figure = own
  while figure < ceiling and not is_enough(figure) {
    short = figure
    figure = min(2 * figure, ceiling)
  }

  bisect(figure, short, is_enough)
}
