import ./session
import ./views/sheet { Sheet }

view Page() {
  <div class="desk">
    <header>
      <img src="/icon.svg" alt="" width="32" height="32"/>
      <h1>"One Good Pencil Mark"</h1>
    </header>
    <main class="practice">
      <Sheet exercise={session.current}/>
    </main>
  </div>
}
