// The dialog in which to choose a seabed.
import locale
import widgets/dialog
import ./game
import ./place { Depth, LevelNumber, Place }
import ./progress { Unfinished }
import ./seabed { Seabed }
import ./tour
import ./workshop

pub view Picker(on.close) {
  live unfinished = game.saved.unfinished()

  fn go_to_todays() {
    today = locale.local_date(Clock.now()) else panic("the clock is out of range")
    game.go_to(:wild(:reef, u32(Int(today.year) * 10_000 + Int(today.month) * 100 + today.day)))
    on.close()
  }

  <dialog.Dialog class="picker" aria-label="Choose a seabed" on.close={on.close()}>
    <header>
      <h2>"The tour"</h2>
      <button class="ghost" on.click={on.close()}>"Close"</button>
    </header>
    <div class="tiles">
      for number in 1..=tour.levels.size { <LevelTile number={number} on.choose={on.close()}/> }
    </div>
    <h2>"Wild seabeds"</h2>
    <div class="tiles wild">
      <button class="plain tile" on.click={go_to_todays()}>
        <strong>"Today's Tide"</strong>
        <small>"The same for everyone"</small>
      </button>
      for depth in Depth.all {
        <button
          class="plain tile"
          on.click={
            game.go_wild(depth)
            on.close()
          }
        >
          <strong>{depth.title}</strong>
          <small>"{depth.recipe.crabs} crabs, at random"</small>
        </button>
      }
    </div>
    if not @unfinished.is_empty() {
      <h2>"Unfinished"</h2>
      <div class="tiles unfinished">
        for entry in @unfinished { <UnfinishedTile entry={entry} on.choose={on.close()}/> }
      </div>
    }
    <h2>"Your own"</h2>
    <div class="tiles own">
      <button
        class="plain tile"
        aria-current={if workshop.is_open { "page" }}
        on.click={
          workshop.open()
          on.close()
        }
      >
        <strong>"Make a seabed"</strong>
      </button>
    </div>
  </dialog.Dialog>
}

fn is_here(at: Place) -> Bool { not workshop.is_open and game.here == at }

view UnfinishedTile(entry: Unfinished, on.choose) {
  <button
    class="plain tile"
    aria-current={if is_here(entry.at) { "page" }}
    on.click={
      game.go_to(entry.at, title: entry.title)
      on.choose()
    }
  >
    <strong><bdi>{entry.at.headline(entry.title)}</bdi></strong>
    <small>{entry.at.caption(entry.title)}</small>
    <small>"{entry.leg_count.with_noun("leg")} placed"</small>
  </button>
}

view LevelTile(number: LevelNumber, on.choose) {
  level = tour.levels[number - 1]

  <button
    class="plain tile"
    aria-current={if is_here(:level(number)) { "page" }}
    on.click={
      game.go_to(:level(number))
      on.choose()
    }
  >
    <Thumbnail ground={level.seabed}/>
    <span>"{number}. {level.title}"</span>
    if game.saved.was_solved(:level(number)) { <b class="solved">"Solved"</b> }
  </button>
}

view Thumbnail(ground: Seabed) {
  <svg viewBox="-1 -1 {ground.size + 1} {ground.size + 1}" aria-hidden="true">
    for foot in ground.feet key foot { <circle cx={foot.x} cy={foot.y} r="0.17"/> }
    for body in ground.bodies {
      <circle class="dot crab-{body.crab.name}" cx={body.at.x} cy={body.at.y} r="0.6"/>
    }
  </svg>
}
