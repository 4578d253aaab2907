// How many pairs still fit, and the controls that show where they are.
import ./dimming
import ./hints
import ./keys
import ./shop

pub view Tally() {
  live count = hints.candidates.size

  <section class="tally" aria-label="Progress">
    <p>
      <strong>{@count.with_commas()}</strong>
      if @count == 1 { " pair fits so far" } else { " pairs fit so far" }
    </p>
    <button class="small" disabled={not shop.shows_fits} on.click={keys.obey(:find_fit)}>
      "Go to the nearest"
    </button>
    if shop.today is none {
      <label>
        <input
          type="checkbox"
          role="switch"
          checked={dimming.is_on}
          on.change={dimming.set(checked)}
        />
        "Dim the pairs that are ruled out"
      </label>
    }
  </section>
}
