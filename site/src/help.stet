// How to play.
import icons { Icon }
import widgets/dialog
import widgets/shortcuts
import ./keys

pub view Help() {
  var is_open = false

  <button class="ghost icon" aria-label="How to play" on.click={@is_open = true}>
    <Icon name={icons.circle_question_mark}/>
  </button>
  if @is_open {
    <dialog.Dialog class="help light" aria-label="How to play" on.close={@is_open = false}>
      <h2 tabindex="-1" autofocus>"How to play"</h2>
      <p>
        "You’re the clerk. Your customer wants one of these ten thousand pairs, and will only know it on sight. Find it in as few offers as you can."
      </p>
      <ol>
        <li>
          <strong>"Glide the glass"</strong>
          " with the mouse, or drag and tap with a finger. Scroll or pinch to change its strength. Similar pairs sit together."
        </li>
        <li>
          <strong>"Offer a pair"</strong>
          " with a click, the button or Enter. The customer names the biggest difference from the wanted pair."
        </li>
        <li>
          <strong>"Follow the remark."</strong>
          " “Slightly” is one step on the gauge, “much” is four or more, and a plain remark is two or three."
        </li>
      </ol>
      <p>
        "An old hand’s tip: what isn’t mentioned can’t be further off than what is. The dimming doesn’t know that, but you do."
      </p>
      <h3>"A day in the shop"</h3>
      <p>
        "“Start a day” before a customer’s first offer, or after their sale. Six customers come in turn, each with less patience than the last."
      </p>
      <ul>
        <li>
          <strong>"Memory."</strong>
          " Most remember which half of certain traits the pair is in. That counts like a remark."
        </li>
        <li>
          <strong>"The lamp."</strong>
          " The dimming, the rings and “Go to the nearest” work only while it’s lit. Its button or L lights it, and each new refusal puts it out. The gauges, the count and the trends are always free."
        </li>
        <li>
          <strong>"Patience."</strong>
          " Each different pair that you offer costs a point, even the right one. So does the lamp, which can’t take the last point. If a refusal takes it, the customer leaves."
        </li>
        <li>
          <strong>"Pay."</strong>
          " A sale pays 10 coins, plus 5 for each point left, and the stars go by points spent. After the sixth customer, or if you “Close early”, you see the day’s takings beside your best."
        </li>
        <li>
          <strong>"Gaps."</strong>
          " Once the next customer comes in, a sold pair’s place is empty, with a “Sold” card, until the shop closes. It can’t be offered, and never fits."
        </li>
      </ul>
      <details>
        <summary>"Keys"</summary>
        <shortcuts.Sheet commands={keys.commands}/>
      </details>
      <footer>
        <button class="primary" on.click={@is_open = false}>"Back to the shop"</button>
      </footer>
    </dialog.Dialog>
  }
}
