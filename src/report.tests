test deleted {
  3, Reshaping { merges: 1, merges_refused: 2 } => "deleted 3 samples, made 1 merge, refused 2 merges that wouldn't be rectangular\n"
  1200, Reshaping { is_redrawn: true }          => "deleted 1,200 samples, redrew the grid from the samples that are left\n"
}
