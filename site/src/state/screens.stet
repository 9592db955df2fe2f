// Which of the page's tabs is showing.
import ./today

pub table Screen | title: Str {
  calendar       | "Calendar"
  guides         | "Guides"
  build_up       | "Build-up"
  messages       | "Messages"
}

pub var current = Screen.calendar

pub fn show(screen: Screen) {
  today.catch_up()
  @current = screen
}
