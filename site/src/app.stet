import widgets/tabs
import widgets/tooltips
import ./commands
import ./views/guide { Guide }
import ./views/practice { Practice }

table Screen | title: Str {
  practice   | "Practice"
  patterns   | "Patterns"
}

var screen = Screen.practice

view Page() {
  <div class="desk" on.keydown={if @screen == :practice { commands.hear(event) }}>
    <header>
      <img src="/icon.svg" alt="" width="32" height="32"/>
      <h1>"One Good Pencil Mark"</h1>
      <tabs.Tabs
        id="screens"
        aria-label="Screens"
        items={Screen.all}
        selected={@screen}
        on.select={@screen = value}
      >
        view label(item) { {item.title} }
      </tabs.Tabs>
    </header>
    <main>
      <tabs.Panel id="screens">
        match @screen {
          :practice => <Practice/>
          :patterns => <Guide/>
        }
      </tabs.Panel>
    </main>
    <tooltips.Tooltips/>
  </div>
}
