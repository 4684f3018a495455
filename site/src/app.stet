// A logic puzzle about a pile of spider crabs, and which foot is whose.
import icons { Icon }
import widgets/toasts
import ./board { Board }
import ./finale { Finale, WhatNext }
import ./game
import ./panel { Panel }
import ./picker { Picker }
import ./words

view Page() {
  var is_picking = false

  <div class="sea dark" on.keydown.escape={game.make(:let_go)}>
    <header class="masthead">
      <h1>"Whose Leg Is That"</h1>
      <button class="ghost" aria-label="Seabeds" on.click={@is_picking = true}>
        <Icon name={icons.map}/><span class="wide-only">"Seabeds"</span>
      </button>
    </header>
    if game.is_loading {
      <p class="message" role="status">"The crabs are piling in…"</p>
    } else {
      <Game key={game.here.id()}/>
    }
    if @is_picking { <Picker on.close={@is_picking = false}/> }
    <toasts.ToastList/>
  </div>
}

view Game() {
  <main class="play">
    <div>
      <div class="pool">
        if game.shows_finale { <Finale attempt={game.attempt}/> } else { <Board/> }
      </div>
      <div class="message" class.notice={game.current.notice is not none}>
        <p role="status">{words.status(game.current)}</p>
        if game.is_solved { <WhatNext/> }
      </div>
    </div>
    <Panel/>
  </main>
}
