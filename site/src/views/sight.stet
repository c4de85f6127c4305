import ../session

// When this appears, and for each new position, the page scrolls just far enough to show the grid
// and the element. If the screen can't hold both, the element wins. If the reply starts above the
// element, `from` is where.
pub view Reveal(id: Str, from: Str = "board") {
  task scroll {
    restart on session.stage

    // A scroll that's made any sooner is lost if the page has just been reloaded.
    _ = await Window.next_frame()
    Window.scroll_into_view("board")
    Window.scroll_into_view(from)
    Window.scroll_into_view(id)
  }
}
