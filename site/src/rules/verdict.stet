// Whether a design can be won, and in how many moves.
import ./chase { Chase }
import ./cliff { Cliff }
import ./design { Design }
import ./gravity { is_settled, settle }
import ./layout { Layout }
import ./position { Position }
import ./rulebook
import ./solver

// A design, with a chase that wins it. Only `judge` makes one, and none is ever saved or sent. So
// code that asks for a Ready can't be given a screen on the word of a link or of the storage.
pub type Ready {
  pub readonly design: Design,
  pub readonly layout: Layout,
  pub readonly par: Int,
  win: Chase,
}
  claim @design.depicts(@layout.cliff, @layout.start)
  claim rulebook.is_at_rest(@layout.cliff, @layout.start)
  claim @win.cliff == @layout.cliff and @win.positions[0] == @layout.start
  claim @par == @win.moves.size and @win.positions[@par].outcome() == :caught

// A Chase only has moves that the rules allow, so this is a win under the rules as played.
pub spec fn Ready.is_won_from(self, cliff: Cliff, start: Position, moves: Int) -> Bool {
  @win.cliff == cliff
    and @win.positions[0] == start
    and @win.moves.size == moves
    and @win.positions[moves].outcome() == :caught
}

pub type Verdict = chaser_would_fall | stone_would_fall | ready(Ready) | tangled | hopeless

pub fn judge(design: Design, limit: Int = solver.max_positions) -> Verdict {
  claim if result is :ready(ready) { ready.design == design }
  claim if design.layout() returns laid_out {
    (result is :chaser_would_fall | :stone_would_fall)
      != rulebook.is_at_rest(laid_out.cliff, laid_out.start)
  }

  layout = design.layout()
  if not is_settled(layout.cliff, layout.start) {
    var settled = copy layout.start
    settle(layout.cliff, edit settled)
    return if settled.chaser != layout.start.chaser {
      :chaser_would_fall
    } else {
      :stone_would_fall
    }
  }

  match solver.shortest_catch(layout.cliff, layout.start, limit) {
    :route(moves) => {
      win = Chase.replayed(layout.cliff, layout.start, moves, moves.size)
      par = win.moves.size
      if win.positions[par].outcome() != :caught { panic("the search's route doesn't win") }
      :ready(Ready { design, layout, par, win })
    }
    :tangled => :tangled
    :hopeless => :hopeless
  }
}

pub fn Verdict.words(self) -> Text {
  match self {
    :chaser_would_fall => "You would fall at the start."
    :stone_would_fall => "A stone would fall at the start."
    :ready(ready) => "It can be caught in {ready.par.with_noun("move", "moves")}."
    :tangled => "Too tangled to check."
    :hopeless => "It can't be caught."
  }
}
