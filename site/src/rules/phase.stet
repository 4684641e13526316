// The cheese's six phases. It shines while more than half of it shows, and is dark otherwise.
import json { Json }

pub table Phase   | label: Str        | shines: Bool {
  new_moon        | "New"             | false
  waxing_crescent | "Waxing crescent" | false
  waxing_gibbous  | "Waxing gibbous"  | true
  full            | "Full"            | true
  waning_gibbous  | "Waning gibbous"  | true
  waning_crescent | "Waning crescent" | false
}

pub Phase is Json

pub fn Phase.next(self) -> Phase {
  claim Int(result) == (Int(self) + 1) % 6

  match self {
    :new_moon => :waxing_crescent
    :waxing_crescent => :waxing_gibbous
    :waxing_gibbous => :full
    :full => :waning_gibbous
    :waning_gibbous => :waning_crescent
    :waning_crescent => :new_moon
  }
}
