// Why counting bits gives what counting one row at a time would.

part of panel

proof fn blanks_add_nothing() {
  claim every bits: u32 {
    every kind: Vote { cast_by(0, bits, kind) == 0 and cast_by(bits, 0, kind) == 0 }
  }
}

// A bit count is the plain count, if it's of a bit for each row that has this kind of vote.
proof fn counting_bits(bits: u32, rows: u32, word: u32, kind: Vote) {
  require bits < 1 << block_rows
  require every row in 0..block_rows {
    has_bit32(bits, row) == (has_bit32(rows, row) and vote_in(word, row) == kind)
  }

  claim bits.count_ones() == cast_by(rows, word, kind)

  prove bits.count_ones() == range_list(0, block_rows).count(row => has_bit32(bits, row))
}

proof fn counting_by_halves(rows: u32, word: u32) {
  require rows < 1 << block_rows

  spec yes = word & rows
  spec no = (word >> block_rows) & rows
  claim (yes & ~no).count_ones() == cast_by(rows, word, :agree)
  claim (no & ~yes).count_ones() == cast_by(rows, word, :disagree)
  claim (yes & no).count_ones() == cast_by(rows, word, :pass)

  counting_bits(yes & ~no, rows, word, :agree)
  counting_bits(no & ~yes, rows, word, :disagree)
  counting_bits(yes & no, rows, word, :pass)
}

proof fn counting_by_partners(rows: u32, word: u32) {
  require rows < 1 << block_rows

  claim lane_count(word, rows, u32.max_value()) == cast_by(rows, word, :agree)
  claim lane_count(word, rows <<% block_rows, u32.max_value()) == cast_by(rows, word, :disagree)
  claim lane_count(word, rows, 0) == cast_by(rows, word, :pass)

  counting_by_halves(rows, word)
  (yes, no) = (word & rows, (word >> block_rows) & rows)
  partners = word.rotate_left(block_rows)

  // A vote to agree or disagree is a bit whose partner is clear.
  prove word & rows & (partners ^ u32.max_value()) == yes & ~no
  prove word & (rows <<% block_rows) & (partners ^ u32.max_value()) == (no & ~yes) <<% block_rows
  shifting_keeps_ones(no & ~yes)

  // A pass is a bit whose partner is set too.
  prove word & rows & (partners ^ 0) == yes & no
}

proof fn shifting_keeps_ones(half: u32) {
  require half < 1 << block_rows

  claim (half <<% block_rows).count_ones() == half.count_ones()
}
