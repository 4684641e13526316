// A screen that can be played: one of the fifteen, or a made one that has been found ready.
import ./rules/layout { Layout }
import ./rules/screens { screens }
import ./rules/verdict { Ready }
import ./shelf { Id, Made }

pub type Course = cliff(depth: Int) | made(made: Made, ready: Ready)

pub fn Course.layout(self) -> Layout {
  match self {
    :cliff(depth) => screens[depth].layout
    :made(_, ready) => ready.layout
  }
}

pub fn Course.par(self) -> Int {
  match self {
    :cliff(depth) => screens[depth].solution.size
    :made(_, ready) => ready.par
  }
}

pub fn Course.title(self) -> Text {
  match self {
    :cliff(depth) => screens[depth].title
    :made(made, _) => made.title
  }
}

// What its best and its chase are saved under.
pub fn Course.key(self) -> Text {
  match self {
    :cliff(depth) => screens[depth].title
    :made(made, _) => made.key()
  }
}

pub fn Course.made_id(self) -> Id? {
  if self is :made(made, _) { made.id } else { none }
}
