// Lemmas for the proof that a preset reads back.

part of preset

proof fn one_more_line(text: [u8], line: [u8]) {
  require not line.has('\n')
  require text.is_empty() or text[text.size - 1] == '\n'

  spec lines = text.parts('\n')
  claim (text + line + ['\n']).parts('\n') == lines[..lines.size - 1] + [line, []]
}

proof fn line_reads_back(line: [u8], cut: Cut) {
  require can_be_saved(cut) and line == line_for(cut)

  spec gap = decimal(cut.hz).size
  claim line[0] != '#' and not line.ends_with("\r") and line.trim_chars(blanks) == line
  claim line.find_in(blanks) == gap
  claim line[..gap].parse_digits(10) == cut.hz
  claim line[gap + 1..].trim_start_chars(blanks).parse_digits(10) == cut.floor_db

  prove line[..gap] == decimal(cut.hz)
    and line[gap] == ' '
    and line[gap + 1..] == decimal(cut.floor_db)
}
