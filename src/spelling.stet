// Which names, and which kinds, count as the same.
import unicode

// What a name or a kind is compared by, which is what the operator can see of it. It's the cell's
// `visible_text`, with any run of spaces as one plain space, since pasted text may differ in the
// sort and number of those. It's never printed or saved.
pub fn visible_key(cell: Str) -> Text {
  unicode.words(cell).map(visible_text).filter(word => not word.is_empty()).join(" ")
}

// The cell without its case or its invisible marks, such as the direction marks that often come
// with Arabic text. It keeps its spaces as they were typed, so it's for showing and not comparing.
pub fn visible_text(cell: Str) -> Text {
  shown = cell.chars.filter(c => not unicode.is_default_ignorable(c) and not c.is_unsafe_to_print())
  unicode.name_key(Text.from_chars(shown))
}
