// A scale for each trait, which shows where the pair in hand is and where the wanted one could be.
import ./clerk
import ./dyes
import ./hints
import ./shoe { Level, Trait, levels }
import ./shop

pub view Gauges() {
  <section class="gauges" aria-label="Traits">
    for which in Trait.all {
      <Gauge which={which} level={clerk.pair_in_hand?.level(which)}/>
    }
    <p class="aside">"The dot is the pair in hand. Press a trait to see its trend."</p>
  </section>
}

// `level` is none at an empty place.
view Gauge(which: Trait, level: Level?) {
  live possible = levels.filter(step => shop.search.allows(which, step))
  live is_mapped = hints.trend == which

  <div class="gauge gauge-{which.name}" class.mapped={@is_mapped}>
    <button class="small" aria-pressed={@is_mapped} on.click={hints.toggle_trend(which)}>
      {which.label}
    </button>
    <span class="low">{which.lowest}</span>
    <div class="scale" role="img" aria-label={describe(which, level, @possible)}>
      for step in levels {
        <span
          class.ruled-out={not @possible.has(step)}
          class.held={step == level}
          style.background-color={if @is_mapped { dyes.trend_color(step) } else { "#e9dcbb" }}
        ></span>
      }
    </div>
    <span>{which.highest}</span>
  </div>
}

// People count the steps from 1. Each remark allows a run of levels, so those that are left are a
// run too.
fn describe(which: Trait, level: Level?, possible: [Level]) -> Text {
  (lowest, highest) = (possible[0] + 1, possible[possible.size - 1] + 1)
  range = "from {lowest} to {highest}"
  held = level else return "The wanted pair’s {which.label.lower_ascii()} is {range}."
  "{which.label} is {held + 1} of 10. The wanted pair’s is {range}."
}
