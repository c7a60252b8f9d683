// Which group the picture picks out, and what the caption says about it.
import ./balance { Footing }
import ./forecast
import ./hand
import ./loading
import ./luggage { Piece }
import ./score
import ./words

// The case whose row of the chart is under the pointer, or has the focus.
var pointed: Piece? = none

pub fn point_at(piece: Piece?) { @pointed = piece }

live pointed_group = forecast.groups(hand.shown)
  .first_where(group => group.base == @pointed and group.limits.stands_level())

live outlook = forecast.of(hand.shown, loading.job)

// The group that's shown going over. There's never more than one.
pub live tipping = balance.first_to_fall(hand.shown, loading.trial_slope)

pub live footing: Footing? = match @pointed_group {
  _ if @tipping is not none => @tipping
  some(group) => group.limits.weakest(score.tighter_side(group.limits, loading.job))
  none if loading.trial_slope == 0 => @outlook.footing()
  none => balance.weakest(hand.shown, balance.low_side(loading.trial_slope))
}

// The picture tilts whichever group is picked out, so while one is going over it has to be that
// one.
tested claim if @tipping is not none { @footing == @tipping }

pub live caption = match (@pointed_group, @footing) {
  (some(group), _) if @tipping is none => words.group_limits(group)
  (_, some(weakest)) if loading.trial_slope != 0 =>
    words.trial(hand.shown, weakest, loading.trial_slope, @tipping is not none)
  else => words.verdict(hand.shown, @outlook)
}
