// Tells the player when their saved answers can't be read, when the browser has refused to save, as
// it does if its storage is full, and when what it refused has given way to another tab's changes.
import ./saving

pub view SaveWarning() {
  if saving.is_unreadable {
    <p class="alert warning" role="alert">
      "Your saved answers couldn’t be read. Measuring will start a new tally."
    </p>
  }
  if saving.is_unsaved {
    <p class="alert warning" role="alert">
      "Not saved. This browser refused your latest changes, so they’ll be lost if you close or "
      "reload the page."
    </p>
  }
  for spin in saving.dropped {
    <p class="alert warning" role="alert">
      "Another tab changed your {spin.name} answers, so this tab’s unsaved ones were dropped."
    </p>
  }
}
