import ./board { Board }
import ./game
import ./panel { Panel }
import ./words

view Page() {
  <div class="sea dark">
    <header class="masthead"><h1>"Whose Leg Is That"</h1></header>
    <main class="play">
      <div>
        <div class="pool"><Board/></div>
        <p class="message" class.notice={game.current.notice is not none} role="status">
          {words.status(game.current)}
        </p>
      </div>
      <Panel/>
    </main>
  </div>
}
