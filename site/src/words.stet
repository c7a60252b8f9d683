// The sentences in which the page explains a pile, and those of its notices.
import ./balance { Footing }
import ./forecast { Forecast, Group, Overreach }
import ./luggage { Piece }
import ./physics { Side }
import ./pile { Pile }
import ./trip { Fall, Trip }

pub fn name(piece: Piece) -> Text { piece.title.lower_ascii() }

pub fn slope(percent: Int) -> Text {
  if percent == 0 { "level" } else { "{percent.abs()}% {hill(balance.low_side(percent))}" }
}

pub table hill(side: Side) -> Str {
  :back  => "uphill"
  :front => "downhill"
}

pub table way(side: Side) -> Str {
  :back  => "backward"
  :front => "forward"
}

// A case and how many it carries, as in "the valise and the 2 cases on it".
pub fn group(base: Piece, size: Int) -> Text {
  match size {
    1 => "the {name(base)}"
    2 => "the {name(base)} and the case on it"
    else => "the {name(base)} and the {size - 1} cases on it"
  }
}

pub fn group_in(pile: Pile, footing: Footing) -> Text {
  group(footing.base.piece(), pile.group_of(footing.base.piece()).size)
}

pub fn capitalized(text: Str) -> Text { text.first_bytes(1).upper_ascii() + text[1..] }

pub fn verdict(pile: Pile, outlook: Forecast) -> Text {
  match outlook {
    :empty => "The cart is empty. Load it from the shelf below."
    :topples(footing) => "{capitalized(group_in(pile, footing))} will tip {way(footing.side)} before the cart even moves."
    :spills(footing, ramp, percent) => "{capitalized(group_in(pile, footing))} will tip {way(footing.side)} on the {ramp}, at {slope(percent)}."
    :arrives(footing, spare) => "This pile will make it, with {spare}% to spare. Its weakest group {hill(footing.side)} is {group_in(pile, footing)}."
  }
}

pub fn trial(pile: Pile, weakest: Footing, percent: Int, is_tipping: Bool) -> Text {
  if is_tipping {
    return "At {slope(percent)}, the first to go is {group_in(pile, weakest)}."
  }

  "At {slope(percent)}, the pile holds. {capitalized(group_in(pile, weakest))} would go first, past {weakest.safe_lean()}%."
}

pub fn group_limits(it: Group) -> Text {
  "{capitalized(group(it.base, it.size))}: {it.limits.back.kg} kg, safe to {it.limits.uphill}% uphill and {it.limits.downhill}% downhill."
}

pub fn overreach(it: Overreach) -> Text { "{it.centimeters} cm past the {it.side.name} corner" }

pub fn fall(it: Fall, trip: Trip) -> Text {
  percent = trip.slopes[it.pace]
  place = if percent == 0 { "on the level" } else { "at {slope(percent)}" }
  "{capitalized(group(it.footing.base.piece(), it.cases.size))} tipped {way(it.footing.side)} {place}."
}

// What the caption says during a ride. The latest fall is the one that's seen tipping.
pub fn commentary(trip: Trip) -> Text {
  claim if not trip.falls.is_empty() { result == fall(trip.falls[trip.falls.size - 1], trip) }

  if trip.falls.last() is some(latest) { return fall(latest, trip) }
  if trip.has_arrived() { "Not a scratch." } else { "So far, so good." }
}

// The notices.

pub fn shelved(pieces: [Piece]) -> Text {
  require not pieces.is_empty()

  var names = pieces.map(piece => "the {name(piece)}")
  last = names.remove(names.size - 1)
  (list, them) = if names.is_empty() {
    (last, "it")
  } else {
    ("{names.join(", ")} and {last}", "them")
  }

  "{capitalized(list)} went back to the shelf. Undo brings {them} back."
}

pub const none_fits = "No case can be added so that the pile arrives whole."
pub const half_turn = "There's no room for a quarter turn, so that was a half turn."

pub fn no_room(piece: Piece) -> Text {
  "There's no room for the {name(piece)}. Try stacking the others differently."
}

pub fn wedged(piece: Piece) -> Text {
  "The {name(piece)} can't be pulled out. What it carries has no clear place to land."
}

pub fn changed_elsewhere(is_same_trip: Bool) -> Text {
  what = if is_same_trip { "pile" } else { "job" }
  "This {what} was changed in another tab. Here it is as it stands now."
}
