// Which of the page's screens is showing.
pub table Screen | label: Str {
  entry          | "Enter"
  walk           | "Step through"
  compare        | "Compare"
  statement      | "Statement"
}

pub var current = Screen.walk

pub fn show(screen: Screen) {
  @current = screen
  Window.scroll_to("top")
}
