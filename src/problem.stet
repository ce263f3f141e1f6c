// Why a line was refused.
pub type Problem = missing | no_dash | repeated_tag | line_break

Problem is Shown {
  fn text(self) -> Text {
    match self {
      :missing => "is missing"
      :no_dash => "has no lone dash before it"
      :repeated_tag => "is given more than once"
      :line_break => "has a newline inside it"
    }
  }
}
