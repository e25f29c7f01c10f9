// A lemma that the proofs in ledger.stet use.
part of ledger

proof fn line_follows(contents: [u8], line: [u8]) {
  require has_no_torn_line(contents), not line.has('\n')

  spec lines = contents.parts('\n')
  claim (contents + line + ['\n']).parts('\n') == lines[..lines.size - 1] + [line, []]

  if not contents.is_empty() {
    spec before = contents[..contents.size - 1]
    parts_join(before, '\n', [])
  }
}
