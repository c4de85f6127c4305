pub table Screen | title: Str {
  practice       | "Practice"
  patterns       | "Patterns"
}

pub var screen = Screen.practice

pub fn open(next: Screen) {
  @screen = next
  Window.scroll("html", 0, 0)
}
