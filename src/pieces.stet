// The pieces of patches that may still grow.
//
// A piece begins at each run that touches nothing above it. Later rows may join pieces, and then
// the earliest of them is the root, which holds all of their pixels.
import ./patch_list { Patch }
import ./regions { Cell, describes, meet }

pub data Piece {
  patch: Patch,
  parent: Size,
  // The pixels that it holds, or held until it was joined to an earlier piece.
  cells: ProofOnly<List<Cell>>,
  is_root: ProofOnly<Bool>,
}

// Whether each root describes its pixels, and the pieces are in the order of their first rows.
pub spec fn are_sound(pieces: [Piece]) -> Bool {
  (every i, piece in pieces {
    piece.parent <= i
      and piece.is_root == (piece.parent == i)
      and pieces[piece.parent].patch.verdict == piece.patch.verdict
      and holds_all(pieces[piece.parent].cells, piece.cells)
      and describes(piece.patch, piece.cells)
  })
    and every j in 0..pieces.size {
      every i in 0..j { pieces[i].patch.top <= pieces[j].patch.top }
    }
}

pub spec fn holds_all(cells: [Cell], part: [Cell]) -> Bool {
  every cell in part { cells.has(cell) }
}

pub spec fn share_piece(pieces: [Piece], a: Cell, b: Cell) -> Bool {
  any piece in pieces { piece.cells.has(a) and piece.cells.has(b) }
}

pub spec fn root_of(pieces: [Piece], piece: Int) -> Int {
  decreases piece
  claim if are_sound(pieces) and 0 <= piece < pieces.size {
    0 <= result < pieces.size
      and pieces[result].is_root
      and holds_all(pieces[result].cells, pieces[piece].cells)
  }

  if 0 <= piece < pieces.size and pieces[piece].parent < piece {
    root_of(pieces, pieces[piece].parent)
  } else {
    piece
  }
}

// How often the roots count a pixel.
pub spec fn times_held(pieces: [Piece], cell: Cell) -> Int {
  pieces.sum(piece => if piece.is_root { piece.cells.count_of(cell) } else { 0 })
}

// Whether each earlier piece is still there, with its verdict, its first row and its pixels.
pub spec fn keeps(pieces: [Piece], earlier: [Piece]) -> Bool {
  pieces.size >= earlier.size and every i, piece in earlier {
    pieces[i].patch.verdict == piece.patch.verdict
      and pieces[i].patch.top == piece.patch.top
      and holds_all(pieces[i].cells, piece.cells)
  }
}

pub inline fn find_root(edit pieces: [Piece], piece: Size) -> Size {
  proved require are_sound(pieces), piece < pieces.size
  claim are_sound(pieces) and differ_only_in_links(pieces, old pieces)
  claim result < pieces.size and pieces[result].is_root
  claim pieces[result].patch.verdict == pieces[piece].patch.verdict
  claim holds_all(pieces[result].cells, pieces[piece].cells)
  claim every cell: Cell { times_held(pieces, cell) == times_held(old pieces, cell) }

  spec earlier = pieces
  var at = piece
  while pieces[at].parent != at {
    invariant are_sound(pieces) and differ_only_in_links(pieces, earlier)
    invariant at < pieces.size and holds_all(pieces[at].cells, pieces[piece].cells)

    pieces[at].parent = pieces[pieces[at].parent].parent
    at = pieces[at].parent
  }

  at
}

pub spec fn differ_only_in_links(pieces: [Piece], earlier: [Piece]) -> Bool {
  pieces.size == earlier.size and every i, piece in earlier {
    pieces[i].patch == piece.patch
      and pieces[i].cells == piece.cells
      and pieces[i].is_root == piece.is_root
  }
}

// Joins two roots, and returns the one that's left.
pub inline fn join(edit pieces: [Piece], a: Size, b: Size) -> Size {
  proved require are_sound(pieces), a < pieces.size, b < pieces.size
  proved require pieces[a].is_root,
    pieces[b].is_root,
    pieces[a].patch.verdict == pieces[b].patch.verdict
  proved require a == b or meet(pieces[a].cells, pieces[b].cells)
  claim are_sound(pieces) and keeps(pieces, old pieces)
  claim (result == a or result == b) and pieces[result].is_root
  claim holds_all(pieces[result].cells, pieces[a].cells)
    and holds_all(pieces[result].cells, pieces[b].cells)
  claim every cell: Cell { times_held(pieces, cell) == times_held(old pieces, cell) }

  if a == b { return a }
  (earlier, later) = (min(a, b), max(a, b))
  addition = pieces[later]
  absorb(edit pieces, earlier, addition.patch, addition.cells)
  pieces[later].parent = earlier
  pieces[later].is_root = proof_only(false)
  earlier
}

// Adds pixels to a root.
pub inline fn absorb(edit pieces: [Piece], root: Size, patch: Patch, cells: ProofOnly<List<Cell>>) {
  proved require are_sound(pieces),
    root < pieces.size,
    pieces[root].is_root,
    describes(patch, cells)
  proved require patch.verdict == pieces[root].patch.verdict, patch.top >= pieces[root].patch.top
  proved require meet(pieces[root].cells, cells)
  claim are_sound(pieces) and keeps(pieces, old pieces) and pieces[root].is_root
  claim holds_all(pieces[root].cells, cells)
  claim every i, piece in old pieces { i == root or identical(pieces[i], piece) }
  claim every cell: Cell {
    times_held(pieces, cell) == times_held(old pieces, cell) + cells.count_of(cell)
  }

  spec was = pieces[root]
  pieces[root].patch.absorb(patch)
  pieces[root].cells = proof_only(was.cells + cells)
  proof regions.describes_both(was.patch, was.cells, patch, cells, pieces[root].patch)
}

// Adds the pieces of a lower section, each `pieces.size` further on than it was.
pub fn append_pieces(edit pieces: List<Piece>, lower: [Piece]) {
  proved require are_sound(pieces), are_sound(lower)
  proved require every upper in pieces {
    every piece in lower { upper.patch.top <= piece.patch.top }
  }

  claim are_sound(pieces) and differ_only_in_links(pieces, old pieces + lower)
  claim every cell: Cell {
    times_held(pieces, cell) == times_held(old pieces, cell) + times_held(lower, cell)
  }

  spec upper = pieces
  shift = pieces.size
  for i, piece in lower {
    invariant differ_only_in_links(pieces, upper + lower[..i]) and are_sound(pieces)

    pieces.push(Piece { ..piece, parent: piece.parent + shift })
  }
}
