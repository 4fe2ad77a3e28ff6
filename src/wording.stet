// How counts are written.

// A count and its noun. Unlike `with_noun`, it keeps to plain digits, as every other number does.
pub fn counted(count: Int, singular: Str, plural: Str) -> Text {
  "{count} {if count == 1 { singular } else { plural }}"
}

pub fn squares(count: Int) -> Text { counted(count, "square", "squares") }

expect [0, 1, 1200].map(count => squares(count)) == ["0 squares", "1 square", "1200 squares"]
