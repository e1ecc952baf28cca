// Tells the player when the browser has refused to save, as it does if its storage is full.
import ./lab

pub view SaveWarning() {
  if lab.is_unsaved {
    <p class="alert warning" role="alert">
      "Not saved. This browser refused your latest changes, so they’ll be lost if you close or "
      "reload the page."
    </p>
  }
}
