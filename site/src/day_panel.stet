// What the counter shows during a day.
import icons { Icon }
import widgets/dialog
import ./day { Day }
import ./keys
import ./shop

pub view DayPanel(today: Day) {
  live served = today.current()
  live memories = @served.search.memories()

  <section class="day-panel" aria-label="The day">
    <div class="memory">
      <h2>"Remembers"</h2>
      if @memories.is_empty() { <span>"nothing"</span> }
      for recalled in @memories key recalled.about {
        <span>"{recalled.about.label} " <strong>{recalled.words()}</strong></span>
      }
    </div>
    <p class="patience" class.short={@served.points_left() <= 3} aria-live="polite">
      "Patience "
      <span>
        <strong>"{@served.points_left()}"</strong>
        " of {@served.customer.patience()}"
      </span>
    </p>
    <p class="takings">"Takings " <span><strong>"{today.takings()}"</strong> " coins"</span></p>
    <button
      class="lamp"
      class.lit={@served.is_lamp_lit}
      disabled={not @served.can_light_lamp()}
      on.click={keys.obey(:light_lamp)}
    >
      <Icon name={icons.lamp}/>
      if @served.is_lamp_lit { "The lamp is lit" } else { "Light the lamp" }
    </button>
  </section>
}

// The way into a day, or out of one.
pub view DayButton() {
  if shop.today is some(today) {
    if not today.is_closed { <CloseEarly key={today.id} id={today.id}/> }
  } else {
    <button class="day-button" disabled={not shop.can_start_day} on.click={shop.start_day()}>
      "Start a day"
    </button>
  }
}

// If another tab ends the day meanwhile, this goes and takes its question with it.
view CloseEarly(id: Str) {
  var is_asking = false

  task ask {
    run while @is_asking

    is_sure = await dialog.confirm(
      "Close the shop early?",
      detail: "Unfinished customers will pay nothing.",
      accept: "Close now",
      decline: "Stay open",
    )

    if is_sure { shop.close_early(id) } else { Window.focus("wall") }
    @is_asking = false
  }

  <button class="day-button" on.click={@is_asking = true}>"Close early"</button>
}
