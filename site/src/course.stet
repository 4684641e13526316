// A screen that can be played: a night of one of the fifteen, or a made one that's been found
// ready.
import ./rules/layout { Layout }
import ./rules/nights { Night }
import ./rules/verdict { Ready }
import ./shelf { Id, Made }

pub type Course = night(night: Night) | made(made: Made, ready: Ready)

pub fn Course.layout(self) -> Layout {
  match self {
    :night(night) => night.layout()
    :made(_, ready) => ready.layout
  }
}

pub fn Course.par(self) -> Int {
  match self {
    :night(night) => night.solution().size
    :made(_, ready) => ready.par
  }
}

pub fn Course.title(self) -> Text {
  match self {
    :night(night) => night.screen().title
    :made(made, _) => made.title
  }
}

// What its best and its chase are saved under.
pub fn Course.key(self) -> Text {
  match self {
    :night(night) => night.key()
    :made(made, _) => made.key()
  }
}

pub fn Course.keeps_best(self) -> Bool {
  if self is :night(night) { night.number == 1 } else { true }
}

pub fn Course.made_id(self) -> Id? {
  if self is :made(made, _) { made.id } else { none }
}
