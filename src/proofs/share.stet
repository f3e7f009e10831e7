// Why four kinds of run add up to the cultivated copies.
part of share

proof fn runs_count_copies(genome: Genome, strand: Strand, count: Int) {
  require strand.starts == starts_of(genome), strand.letters.size == genome.tested
  require strand.is_of_letters(), 0 <= count <= genome.tested
  decreases count

  spec copies = copies_up_to(genome, strand, count)
  claim copies.least
    == bases_in_runs(genome, strand, :any_cultivated, count)
      + bases_in_runs(genome, strand, :cultivated, count)
  claim copies.most
    == 2 * genome.steps[..count].sum()
      - bases_in_runs(genome, strand, :wild, count)
      - bases_in_runs(genome, strand, :all_wild, count)

  prove strand.trusted().is_of_letters()
  if count > 0 { runs_count_copies(genome, strand, count - 1) }
}
