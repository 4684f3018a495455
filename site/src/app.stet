// A logic puzzle about a pile of spider crabs, and which foot is whose.
import icons { Icon }
import site
import widgets/shortcuts
import widgets/toasts
import ./board { Board }
import ./finale { Finale }
import ./game
import ./help { Help }
import ./keys
import ./panel { Panel }
import ./picker { Picker }
import ./what_next { WhatNext }
import ./words
import ./workshop
import ./workshop_views { Workshop }

const config = site.Config { base: "./" }

type Overlay = picker | help

view Page() {
  var overlay: Overlay? = none
  var listener = shortcuts.Listener()
  live commands = keys.commands(game.attempt.seabed.crabs())

  fn press(key: KeyEvent) {
    if workshop.is_open {
      workshop.make(keys.move_for(edit @listener, key, keys.workshop_commands()) else return)
    } else {
      game.make(keys.move_for(edit @listener, key, @commands) else return)
    }
  }

  <div class="sea dark" on.keydown={press(event)}>
    <header class="masthead">
      <h1>"Whose Leg Is That"</h1>
      <button class="ghost" aria-label="Seabeds" on.click={@overlay = :picker}>
        <Icon name={icons.map}/><span class="wide-only">"Seabeds"</span>
      </button>
      <button class="ghost" aria-label="How to play" on.click={@overlay = :help}>
        <Icon name={icons.circle_question_mark}/><span class="wide-only">"How to play"</span>
      </button>
    </header>
    if workshop.is_open {
      <Workshop/>
    } else if game.is_open {
      <Game key={game.here.id()}/>
    } else {
      <p class="message" role="status">"The crabs are piling in…"</p>
    }
    if @overlay == :picker { <Picker on.close={@overlay = none}/> }
    if @overlay == :help { <Help on.close={@overlay = none}/> }
    <toasts.ToastList/>
  </div>
}

view Game() {
  <main class="screen game">
    <div>
      <div class="pool" id="pool">
        if game.shows_finale { <Finale attempt={game.attempt}/> } else { <Board/> }
      </div>
      <div class="message" class.notice={game.current.notice is not none}>
        <p role="status">{words.status(game.current)}</p>
        if game.is_solved { <WhatNext/> }
      </div>
    </div>
    <Panel/>
  </main>
}
