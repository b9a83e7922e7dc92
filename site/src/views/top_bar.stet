import icons { Icon }
import ../register
import ./trace { TraceBox }

pub view TopBar() {
  <div class="top-bar">
    <TraceBox/>
    <button
      class="ghost"
      aria-label="Undo"
      disabled={not register.can_undo}
      on.click={register.go_back()}
    >
      <Icon name={icons.undo_2}/><span class="wide-only">"Undo"</span>
    </button>
    <button
      class="ghost"
      aria-label="Redo"
      disabled={not register.can_redo}
      on.click={register.go_forward()}
    >
      <Icon name={icons.redo_2}/><span class="wide-only">"Redo"</span>
    </button>
  </div>
  if register.is_unreadable {
    <p class="alert danger">
      "The register that was saved in this browser can't be read, so this is the sample."
    </p>
  }
  if register.is_unsaved {
    <p class="alert danger">
      "This browser couldn't save your last change. It will be lost if you close the page."
    </p>
  }
  if not register.dropped.is_empty() {
    <p class="alert warning">
      "Another tab has saved, so this tab's unsaved change was dropped. You can download it from Copy out until you close or reload the page."
    </p>
  }
  if register.is_replaced_unsaved {
    <p class="alert danger">
      "This browser couldn't keep the register that you replaced. Download it from Copy out before you close the page."
    </p>
  }
}
