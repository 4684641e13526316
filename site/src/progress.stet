// The storage's key "progress", which visits.stet and bests.stet share.
import json { Json }
import storage
import ./rules/merging { merged, merged_bests }
import ./rules/nights { Night }
import ./rules/screens { screens }
import ./saving

// What a reload comes back to. `screen` is the title of one of the fifteen. If a made screen has
// been played since, `made_id` is that one, and the night is where to go if it can't be played.
pub data Place { screen: Text = "", night_number: Int = 1, made_id: Text? = none }

pub Place is Json {
  night_number as "night"
  made_id as "made"
}

pub fn Place.on(night: Night, made_id: Text?) -> Place {
  Place { screen: night.screen().title, night_number: night.number, made_id }
}

// The save may have been written by hand, so its night isn't taken on trust.
pub fn Place.night(self) -> Night {
  depth = screens.find_where(other => other.title == @screen) else return Night.first(0)
  Night.of(depth, @night_number) else Night.first(depth)
}

// `latest_place` was the last to be chosen or played, in any tab.
pub data Progress { latest_place: Place = Place {}, bests: Map<Text, Int> = Map() }

// This is how players' browsers already have a Progress. Nothing else uses these names.
data Stored {
  last_screen: Text = "",
  last_night: Int = 1,
  fewest_moves: Map<Text, Int> = Map(),
  last_made: Text? = none,
}

pub Stored is Json

pub Progress is StandIn {
  fn stand_in(self) -> Stored {
    Place { screen, night_number, made_id } = @latest_place
    Stored {
      last_screen: screen,
      last_night: night_number,
      last_made: made_id,
      fewest_moves: @bests,
    }
  }

  fn from_stand_in(take it: Stored) -> Progress? {
    place = Place { screen: it.last_screen, night_number: it.last_night, made_id: it.last_made }
    Progress { latest_place: place, bests: it.fewest_moves }
  }
}

live slot = storage.slot("progress", Progress {})

pub live saved =
  saving.saver(@slot, "progress", Progress {}, json.try_decode<Progress>, merged_progress)

// The place is taken whole from one tab, so that no screen is given another's night.
fn merged_progress(base: Progress, mine: Progress, theirs: Progress) -> Progress {
  Progress {
    latest_place: merged(base.latest_place, mine.latest_place, theirs.latest_place),
    bests: merged_bests(base.bests, mine.bests, theirs.bests),
  }
}
