import icons { Icon }
import ./desk
import ./views/board_screen { BoardScreen }
import ./words

view Page() {
  <div class="app">
    <header class="masthead">
      <Icon name={icons.container} class="logo"/>
      <hgroup>
        <h1>"Container Return Cost Board"</h1>
        <p>"Mombasa ⇄ Kampala · {words.weekday_date(desk.today)}"</p>
      </hgroup>
    </header>
    <main><BoardScreen/></main>
  </div>
}
