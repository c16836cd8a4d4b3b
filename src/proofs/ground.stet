// What each column's end stands for.
part of ground

// Whether `ends` is right for the rows above `marked`.
spec fn are_marked(ends: [u32], rows: [Row], marked: Int, reach: Int) -> Bool {
  every x, end in ends {
    end <= marked + reach
      and (end == 0 or has_loss(rows, end - reach - 1, x))
      and every y in 0..marked {
        if has_loss(rows, y, x) { y + reach < end }
      }
  }
}

spec fn is_reached(ends: [u32], done: Int, y: Int, x: Int, reach: Int) -> Bool {
  any column in x - reach..x + reach + 1 { 0 <= column < min(done, ends.size) and ends[column] > y }
}
