import widgets/tabs
import widgets/tooltips
import ./commands
import ./screens { Screen }
import ./views/guide { Guide }
import ./views/practice { Practice }

view Page() {
  <div class="desk" on.keydown={if screens.screen == :practice { commands.hear(event) }}>
    <header>
      <img src="/icon.svg" alt="" width="32" height="32"/>
      <h1>"One Good Pencil Mark"</h1>
      <tabs.Tabs
        id="screens"
        aria-label="Screens"
        items={Screen.all}
        selected={screens.screen}
        on.select={screens.open(value)}
      >
        view label(item) { {item.title} }
      </tabs.Tabs>
    </header>
    <main>
      <tabs.Panel id="screens">
        match screens.screen {
          :practice => <Practice/>
          :patterns => <Guide/>
        }
      </tabs.Panel>
    </main>
    <tooltips.Tooltips/>
  </div>
}
