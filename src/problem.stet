// The numbers that a field can hold. Both ends are included.
pub data Range { low: i128, high: i128 }

// Why a line was refused.
pub type Problem =
  | missing
  | no_dash
  | repeated_tag
  | line_break
  | not_a_number
  | out_of_range(Range)
  | not_utf8
  | breaks_rule(Text)  // This holds the message or the source of a `where`.

Problem is Shown {
  fn text(self) -> Text {
    match self {
      :missing => "is missing"
      :no_dash => "has no lone dash before it"
      :repeated_tag => "is given more than once"
      :line_break => "has a newline inside it"
      :not_a_number => "isn't a number"
      :out_of_range(range) => "is outside its range, {range.low} to {range.high}"
      :not_utf8 => "isn't valid UTF-8"
      :breaks_rule(rule) => "breaks the rule `{rule}`"
    }
  }
}
