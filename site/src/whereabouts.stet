// Where the player is. To move them, call places.stet, which does the rest of what that takes.
import ./rules/sketch { Draft }
import ./shelf { Id }
import ./visits

// A made screen that's to be played if it's ready. Either it was chosen from the list, or it was in
// play before a reload.
pub data Request { id: Text, was_chosen: Bool }

pub type Room = chase | workshop(Id) | bottom | waiting_for(Request)

pub var room: Room = match visits.own_place.made_id {
  some(id) => :waiting_for(Request { id, was_chosen: false })
  none => :chase
}

// The screen of a link that has been opened, while it's being checked. It only hides the room,
// since the player is still there if it's refused.
pub var link: Draft? = none

// What the page shows, and so what the keys go to.
pub type Showing = chase | workshop | bottom | checking

pub live showing: Showing = match @room {
  _ if @link is not none => :checking
  :waiting_for(_) => :checking
  :chase => :chase
  :workshop(_) => :workshop
  :bottom => :bottom
}

// Going anywhere gives up on a link.
pub fn enter(room: Room) {
  @room = room
  @link = none
}

pub fn set_link(link: Draft?) { @link = link }
