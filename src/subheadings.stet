// Reads a line that looks like a subheading. Whether it is one depends on the lists around it,
// which the outline knows.
import ./cues { ends_item }
import ./lists { awaits_its_list }
import ./markers { read_marker }
import ./sentences { ends_sentence }
import ./tokens { Span }
import ./words { Word }

pub const max_subheading_words = 6

// Returns the words of the line that ends at `end`, less any # marks, if it has a subheading's
// form.
pub fn subheading_before(words: [Word], end: Size) -> Span? {
  line_start = try words[..end].find_last_where(word => word.token.starts_line())
  start = line_start + try words[line_start..end].find_where(word => word.key() != "#")
  text = words[start..end]
  last = try text.last_where(word => word.key() != "*")
  fits = (words[line_start].token.gap is :blank_line or follows_closing_mark(words, line_start))
    and text[0].token.is_capitalized
    and text.count(word => word.token.is_word) <= max_subheading_words
    and read_marker(text) is none
    and not text.any(word => word.role is :obligation(_) | :mention(_))
    and last.key() is not "." | "," | ";" | "!" | "?" | "-" | "…"
    and not awaits_its_list(words, Span { start, end })
  if fits { Span { start, end } } else { none }
}

fn follows_closing_mark(words: [Word], at: Size) -> Bool {
  last = words[..at].find_last_where(word => word.key() != "*") else return false
  ends_item(words, last + 1) or ends_sentence(words, last)
}
