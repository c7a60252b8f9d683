// How to play, and how to read the picture.
import icons { Icon }
import widgets/dialog
import widgets/shortcuts
import ./balance
import ./commands { Command }
import ./floor
import ./layout { Place }
import ./load
import ./score

pub view Help() {
  var is_open = false

  <button class="ghost" aria-label="How to play" on.click={@is_open = true}>
    <Icon name={icons.circle_question_mark}/>
    <span class="wide-only">"How to play"</span>
  </button>
  if @is_open {
    <dialog.Dialog class="help" aria-label="How to play" on.close={@is_open = false}>
      <Explanation/>
      <footer>
        <button class="primary" on.click={@is_open = false}>"Back to the cart"</button>
      </footer>
    </dialog.Dialog>
  }
}

view Explanation() {
  <h2 tabindex="-1" autofocus>"How to play"</h2>
  <p>
    "Get all the luggage to the elevator. Drag each case onto the cart, turn it as you like, and roll. A case rests on the deck or on one other case, and never across two."
  </p>
  <div class="examples">
    <Example slope={0} caption="The yellow mark is the weight of a case and all that it carries."/>
    <Example slope={30} caption="On a slope, its plumb line swings toward a corner."/>
    <Example slope={60} caption="Once it's past that corner, the whole group goes over."/>
  </div>
  <p>
    "Every case is tested like that, and the weakest group sets the safe slope. It's the one that's outlined in yellow. Nothing slides, and neighbors don't hold each other up. A slope of 20% rises or drops 20 cm in each meter."
  </p>
  <p>
    "“Take off” removes a case with all that it carries. “Pull out” removes just that case, and what it carried comes straight down, if it has a clear place to land."
  </p>
  <h3>"Trips and stars"</h3>
  <p>
    "A job's par is the head porter's number of trips, and you may take one more. After a ride, “Go back for the rest” settles the trip: its cases stay delivered or spilled, and you get an empty cart. “Start over” returns to the first trip, and both can be undone."
  </p>
  <p>
    "Delivering half of a job's luggage earns a star, and all of it two. The third is for doing that within par, with {score.spare_for_three_stars}% of slope to spare each way on every trip. Hints follow the head porter's plan, and if your trips have left it, they add the largest case that can go safely."
  </p>
  <details>
    <summary>"Keys"</summary>
    <shortcuts.Sheet commands={Command.all.map(command => commands.shortcut(command))}/>
  </details>
}

const example = layout.stack([
  Place { piece: :red_suitcase, x: 20, y: 0 },
  Place { piece: :champagne, x: 25, y: 35 },
])

// These are drawn by the same code as the cart's own load.
view Example(slope: Int, caption: Str) {
  live tipped = if balance.first_to_fall(example, slope) is none { 0.0 } else { 7.0 }

  <figure>
    <svg viewBox="-55 -108 140 116" aria-hidden="true">
      <g transform="rotate({floor.degrees_of(slope)} 0 -24)">
        <rect class="ramp" x="-150" y="-24" width="300" height="100"/>
        <load.Load
          pile={example}
          slope={slope}
          watched={balance.footing(example, example.cases[0], :front)}
          tipped={@tipped}
        />
      </g>
    </svg>
    <figcaption>{caption}</figcaption>
  </figure>
}
