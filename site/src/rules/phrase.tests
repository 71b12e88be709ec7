test "clauses are listed as in a sentence, with their times marked" {
  clauses: List<Phrase> = [words("A"), words("B at ") + time(1445), words("C")]
  expect List.filled_by(4, count => text(listed(clauses[..count])))
    == ["", "A", "A and B at 00:05⁺¹", "A, B at 00:05⁺¹ and C"]
}
