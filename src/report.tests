test deleted {
  3, Reshaping { merges: 1, merges_refused: 2 } => "deleted 3 samples, made 1 merge, refused 2 merges that wouldn't be rectangular\n"
  1200, Reshaping { is_redrawn: true }          => "deleted 1,200 samples, redrew the grid from the samples that are left\n"
}

test updated {
  1, 0, Reshaping {} => "updated 1 sample\n"
  2000, 1200, Reshaping { splits: 2, lines_drawn: 1, merges: 1, lines_erased: 1 } => "updated 2,000 samples, 1,200 unchanged, split 2 buckets, drew 1 line, made 1 merge, erased 1 line\n"
}
