// Widens the clouds in one rectangle of an image, as its rows and those around it are judged.
// Every row and column here is the image's.
import ./change { Verdict }
import ./envi { Header }
import ./margin { Margin, is_widened }
import ./rectangle { Rectangle }

pub type Widener {
  pub readonly part: Rectangle,    // the pixels that it gives back
  pub readonly needed: Rectangle,  // the pixels that it takes: those, and the margin's around them
  pub readonly margin: Margin,
  pub readonly next_taken: Size,
  next_given: Size,
  pub readonly given: ProofOnly<List<List<Verdict>>> = proof_only([]),
}
  claim @margin.seen.size == @next_taken - @needed.first_row
  claim @given.size == @next_given - @part.first_row and @given.size <= @part.row_count
  claim are_widened(@given, @part, @margin.seen, @needed, @margin.pixels)
  // Each row that was given has had all of its margin.
  claim @given.size == 0
    or @next_given + @margin.pixels <= @next_taken
    or @next_taken == @needed.first_row + @needed.row_count

// Whether these are the first rows of `part`, with their clouds widened. `judged` has the first
// rows of `needed`.
pub spec fn are_widened(
  rows: [List<Verdict>],
  part: Rectangle,
  judged: [List<Verdict>],
  needed: Rectangle,
  pixels: Int,
) -> Bool {
  (above, left) = (part.first_row - needed.first_row, part.first_column - needed.first_column)
  every i, row in rows {
    row.size == part.width and is_widened(judged, above + i, left, pixels, row)
  }
}

pub fn Widener.new(part: Rectangle, pixels: u8, header: Header) -> Widener {
  require part.row_count > 0, part.is_within(header)
  claim result.part == part and result.needed.surrounds(part, pixels, header)
  claim result.margin.pixels == pixels and result.margin.seen == [] and result.given == []

  needed = part.with_margin(pixels, header)
  Widener {
    part,
    needed,
    margin: Margin.new(pixels, needed.width),
    next_taken: needed.first_row,
    next_given: part.first_row,
  }
}

// Whether both are for the same pixels and margin.
pub spec fn Widener.is_like(self, other: Widener) -> Bool {
  @part == other.part and @needed == other.needed and @margin.pixels == other.margin.pixels
}

inline fn Widener.has_taken_all(self) -> Bool { @next_taken == @needed.end() }

pub inline fn Widener.has_given_all(self) -> Bool { @next_given == @part.end() }

// Whether the next row of `part` has had all of its margin.
pub inline fn Widener.can_give_row(self) -> Bool {
  not @has_given_all() and (@next_given + @margin.pixels < @next_taken or @has_taken_all())
}

// Takes the next row of `needed`. Any row that can be given has to be given first, since the Margin
// only keeps the last few.
pub inline fn Widener.take_row(edit self, row: [Verdict]) {
  require not @has_taken_all(), not @can_give_row()
  claim @is_like(old self) and @given == old @given
  claim @margin.seen == old @margin.seen + [copy row]

  @margin.add(row)
  @next_taken += 1
}

// Sets `row` to the next row of `part`, with its clouds widened.
pub inline fn Widener.give_row(edit self, edit row: [Verdict]) {
  require @can_give_row(), row.size == @part.width
  claim @is_like(old self) and @margin.seen == old @margin.seen
  claim @given == old @given + [copy row]

  rows_up = u8(@next_taken - 1 - @next_given)
  @margin.widen(rows_up, @part.first_column - @needed.first_column, edit row)
  @next_given += 1
  @given = proof_only(@given + [copy row])
}
