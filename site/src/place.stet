// The names by which seabeds are linked to and saved.
import ./generator { Recipe }
import ./link { Code }
import ./titles { Title }
import ./tour

pub table Depth | title: Str     | recipe: Recipe {
  shallows      | "The Shallows" | Recipe { size: 9, crabs: 4, max_legs: 4, traps: 0 }
  reef          | "The Reef"     | Recipe { size: 10, crabs: 5, max_legs: 5, traps: 1 }
  trench        | "The Trench"   | Recipe { size: 12, crabs: 7, max_legs: 6, traps: 1 }
}

pub type LevelNumber = Int where 1 <= it <= tour.levels.size

// A wild seabed is generated from its seed. A homemade one is in its code, if that opens.
pub type Place = level(LevelNumber) | wild(Depth, seed: u32) | homemade(Code)

// Such as "3", "reef-5150" or "made-0011…".
pub fn Place.id(self) -> Text {
  match self {
    :level(number) => "{number}"
    :wild(depth, seed) => "{depth.name}-{seed}"
    :homemade(code) => "made-{code}"
  }
}

pub fn parse(id: Str) -> Place? {
  (name, some(rest)) = id.cut('-') else return :level(try LevelNumber.of(try id.to_int()))
  if name == "made" { return :homemade(try Code.of(rest)) }
  :wild(try Depth.from_name(name), try u32.of(try rest.to_int()))
}

// A link leads to the place that it was made for.
pub proof fn id_reads_back(at: Place) { claim parse(at.id()) == at }

// So no two places share a saved game.
pub proof fn ids_differ(one: Place, other: Place) {
  claim (one.id() == other.id()) == (one == other)
}

// What an address holds. The title isn't part of the place, so that a seabed has one saved game
// whatever it's called. It comes before the code, so that a link that's cut short is broken.
pub fn Place.link_id(self, title: Title?) -> Text {
  claim if title is none { result == @id() }
  claim if self is :homemade(_) { "?seabed=".size + result.size < 300 }

  if self is :homemade(code) and title is some(text) {
    "made-{titles.spell(text)}.{code}"
  } else {
    @id()
  }
}

pub fn parse_link(link_id: Str) -> (Place, Title?)? {
  if link_id.strip_prefix("made-") is some(rest) and rest.cut('.') is (spelling, some(code)) {
    return (:homemade(try Code.of(code)), try titles.read(spelling))
  }

  (try parse(link_id), none)
}

// A friend gets the maker's seabed, with the very title that the maker gave it.
pub proof fn link_reads_back(at: Place, title: Title?) {
  claim parse_link(at.link_id(title)) == (at, if at is :homemade(_) { title } else { none })
}

// The name over a seabed. Only a homemade one takes it from its maker's title.
pub fn Place.headline(self, title: Title?) -> Text {
  match self {
    :level(number) => tour.levels[number - 1].title
    :wild(depth, _) => depth.title
    :homemade(_) => title else "Homemade"
  }
}

pub fn Place.caption(self, title: Title?) -> Text {
  match self {
    :level(number) => "Seabed {number} of {tour.levels.size}"
    :wild(_, seed) => "Wild seabed {seed}"
    :homemade(code) => {
      crabs = link.crab_count(code).with_noun("crab")
      if title is none { crabs } else { "Homemade, {crabs}" }
    }
  }
}

pub fn Place.tip(self) -> Text {
  match self {
    :level(number) => tour.levels[number - 1].tip
    :wild(_, _) | :homemade(_) => "There's one answer, and it takes no guessing. This page's address gives a friend the same crabs."
  }
}
