// One page of text. Nothing can be written on it that wouldn't fit the paper.
import ./layout { page_lines, page_width }

pub type Page { pub readonly text: List<u8>, pub readonly lines: ProofOnly<List<List<u8>>> }
  claim @text == @lines.flat_map(line => line + ['\n'])
  // A page has at most 60 lines, of at most 80 characters.
  claim @lines.size <= 60
  claim every line in @lines { line.size <= 80 and is_plain(line) }

// It has no line break, form feed, tab or backspace.
pub spec fn is_plain(text: [u8]) -> Bool {
  every byte in text { byte >= ' ' }
}

pub fn Page.new() -> Page {
  claim result.lines.size == 0

  Page { text: [], lines: proof_only([]) }
}

pub fn Page.clear(edit self) {
  claim @lines.size == 0

  @text.clear()
  @lines = proof_only([])
}

pub fn Page.write_line(edit self, line: [u8]) {
  proved require @lines.size < page_lines and line.size <= page_width and is_plain(line)
  claim @lines == old @lines + [line]

  @text.extend(line)
  @text.push('\n')
  @lines = proof_only(@lines + [line])
}

// For headings and other prose, whose width is checked here and not proved.
pub fn Page.write_prose(edit self, line: Str) {
  proved require @lines.size < page_lines
  claim @lines.size == old @lines.size + 1

  if line.size > page_width { panic("a line is too wide for the page") }
  if line.bytes.count(byte => byte < ' ') > 0 { panic("a line has a control character") }
  @write_line(line)
}

pub fn Page.write_paragraph(edit self, lines: [Text]) {
  proved require @lines.size + lines.size <= page_lines
  claim @lines.size == old @lines.size + lines.size

  for line in lines { @write_prose(line) }
}
