// How a table is printed. The report and the rules for names both go through here, so that they
// can't disagree about what a name looks like.
import unicode

pub fn format(rows: [List<Text>]) -> Text { unicode.format_table(rows, []) }

// How a table prints this cell, as a line by itself. A few characters, such as U+2028, become
// U+FFFD.
pub fn as_printed(cell: Str) -> Text { format([[cell]]) }
