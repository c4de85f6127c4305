import ../session

// When this appears, and for each new position, the page scrolls just far enough to show the grid
// and the element. If the screen can't hold both, the element wins. If the reply starts above the
// element, `from` is where.
pub view Reveal(id: Str, from: Str = "board") {
  task scroll {
    restart on session.positions_begun

    loop {
      _ = await Window.next_frame()
      Window.scroll_into_view("board")
      Window.scroll_into_view(from)
      Window.scroll_into_view(id)

      // After a reload or Back, the browser may put its old scroll back until the page has loaded.
      await Window.wait_for(["load"])
    }
  }
}
