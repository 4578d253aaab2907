// Keeps this tab and the browser's storage in step between the player's moves.
import storage
import ./best_day
import ./dimming
import ./sales_book
import ./saved_game
import ./shop

// The counter warns for as long as any of the four things that are kept is waiting to be saved.
pub live is_unsaved = saved_game.has_save_failed
  or best_day.has_save_failed
  or sales_book.has_save_failed
  or dimming.has_save_failed

live other_tabs = storage.watch(saved_game.key, on.outside_change: shop.catch_up())

task save_first_game {
  shop.catch_up()
  shop.save_progress()
}

// The warning goes soon after there's room again, even if nothing is played.
task retry_failed_saves {
  run while @is_unsaved

  loop {
    await sleep(2s)
    shop.catch_up()
    shop.save_progress()
    sales_book.retry_save()
    dimming.retry_save()
  }
}
