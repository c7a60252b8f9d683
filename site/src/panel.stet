// The panel beside the picture: the job, and what the pile can take.
import icons { Icon }
import ./balance { Limits }
import ./commands
import ./focus
import ./forecast { Group }
import ./hand
import ./loading
import ./physics { Side }
import ./rolling
import ./route
import ./route_map
import ./score
import ./selection
import ./words

// The chart runs from this slope uphill to this slope downhill, and longer bars are cut off.
const chart_reach = 80

live limits = balance.limits(hand.shown)

pub view Panel() {
  <aside class="panel">
    <div class="sheet">
      <hgroup>
        <h2>{loading.job.title}</h2>
        <p>{loading.job.story}</p>
        <p class="par">
          <strong>"Par {loading.job.par()}"</strong>
          " The head porter takes {loading.job.par().with_noun("trip", "trips")}, and you may take {loading.job.trips_allowed()}."
        </p>
      </hgroup>
      <route_map.RouteMap limits={@limits}/>
      <div class="limits">
        for side in Side.all { <SafeSlope side={side}/> }
      </div>
      <Groups/>
      <p class="advice">"“{loading.job.advice}”" <small>" The head porter"</small></p>
    </div>
    <footer>
      <JobCount/>
      if loading.so_far.trip_number() > 1 { <commands.Button command={:start_over} has_text/> }
      <commands.Button command={:hint} has_text/>
      <commands.Button command={:roll} has_text class="primary roll"/>
    </footer>
  </aside>
}

// A ride has a count of its own, over the picture.
view JobCount() {
  live count = hand.if_dropped.count()
  live trip = "Trip {loading.so_far.trip_number()} of {loading.job.trips_allowed()}"

  <p class="count" class.waiting={@count.waiting > 0}>
    if rolling.is_out {
      <strong>{@trip}</strong>
    } else {
      <strong>"{@trip}:"</strong>
      " "
      <span>
        "{@count.delivered} delivered + {@count.spilled} spilled + {@count.aboard} aboard + {@count.waiting} waiting = {@count.total}"
      </span>
    }
  </p>
}

view SafeSlope(side: Side) {
  live needed = route.steepest(loading.job.ramps, side)
  live safe = @limits.map(it => it.safe_lean(side))
  live is_standing = @limits.map(it => it.stands_level()) else true
  live is_short = not @is_standing or (@safe else @needed) < @needed

  <div
    class="limit"
    id="safe-{side.name}"
    class.short={@is_short}
    class.enough={@safe is not none and not @is_short}
  >
    <h3>"Safe {words.hill(side)}"</h3>
    <p class="figure">
      if @safe is some(percent) {
        if @is_standing { "{percent}%" } else { "None" }
        <Icon name={if @is_short { icons.triangle_alert } else { icons.check }}/>
      } else {
        "–"
      }
    </p>
    <p class="needed">
      if @needed == 0 { "None on this route" } else { "The route needs {@needed}%" }
    </p>
  </div>
}

// A row may go from under the pointer or the focus, and then it's the section that hears of it.
view Groups() {
  <section
    class="groups"
    tabindex="-1"
    on.pointerleave={focus.point_at(none)}
    on.focus={focus.point_at(none)}
  >
    <h3>"Each case, with all that it carries"</h3>
    if hand.shown.cases.is_empty() {
      <p class="muted">"Load a case, and a bar will show how far it can lean each way."</p>
    } else {
      <p class="axis" aria-hidden="true"><span>"← uphill"</span><span>"downhill →"</span></p>
      <ul on.pointerleave={focus.point_at(none)}>
        for group in forecast.groups(hand.shown) { <Row group={group}/> }
      </ul>
      <p class="muted">
        "The shortest bar on each side sets the safe slope. Every bar has to cover the route, which is between the dashed lines."
      </p>
    }
  </section>
}

// How far across the chart a slope is, in percent of its width.
fn across(slope: Int) -> F64 {
  50.0 + 50.0 * F64(slope.clamp(-chart_reach, chart_reach)) / F64(chart_reach)
}

view Row(group: Group) {
  live own = group.limits

  // A tap doesn't give a row the focus, or it would hide the forecast through the next drag.
  <li
    tabindex="0"
    on.pointerenter={focus.point_at(group.base)}
    on.focus={focus.point_at(group.base)}
    on.blur={focus.point_at(none)}
    on.mousedown={event.prevent_default()}
    class.chosen={selection.anywhere == group.base}
    class.short={score.spare(@own, loading.job) < 0}
  >
    <span class="name">
      {group.base.title} if group.size > 1 { <small>" +{group.size - 1}"</small> }
    </span>
    if group.overreach is some(it) {
      <span class="overreach" class.weakest={is_weakest(@own, it.side)}>{words.overreach(it)}</span>
    } else {
      <Figure own={@own} side={:back}/>
      <Bar own={@own}/>
      <Figure own={@own} side={:front}/>
    }
  </li>
}

fn is_weakest(own: Limits, side: Side) -> Bool {
  @limits.map(it => it.weakest(side).base) == own.back.base
}

view Bar(own: Limits) {
  live (from, to) = (across(-own.uphill), across(own.downhill))
  live route_from = across(-route.steepest(loading.job.ramps, :back))
  live route_to = across(route.steepest(loading.job.ramps, :front))

  <svg viewBox="0 0 100 20" preserveAspectRatio="none" aria-hidden="true">
    <rect class="bar" x={@from} y="5" width={@to - @from} height="10"/>
    <path class="level" d="M 50 0 V 20"/>
    <path class="route" d="M {@route_from} 0 V 20 M {@route_to} 0 V 20"/>
  </svg>
}

view Figure(own: Limits, side: Side) {
  <span class="lean {side.name}" class.weakest={is_weakest(own, side)}>
    <span class="sr-only">"{words.hill(side)} "</span>
    "{own.safe_lean(side)}"
  </span>
}
