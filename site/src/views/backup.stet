import browser
import json
import uploads
import widgets/toasts
import ../register
import ../rules/saved { Saved, reopen }

action open_backup(file: File) {
  queue if running

  text = await Files.read_text(file) else ""
  if reopen(text)?.site is some(site) {
    register.start_over(site, "Opened the backup of {site.domain}.")
  } else {
    toasts.show("That file isn't a valid backup.", kind: :error)
  }
}

pub view Backup() {
  <section class="stack">
    <hgroup>
      <h2>"Backup"</h2>
      <p>
        "A backup has the whole register, to keep or to give to a colleague. Opening one replaces this register."
      </p>
    </hgroup>
    <div class="row">
      <button on.click={download(Saved(register.site))}>"Download a backup"</button>
      <uploads.FileButton accept=".json" on.files={for file in value { open_backup(file) }}>
        "Open a backup"
      </uploads.FileButton>
    </div>
    if register.replaced is some(saved) {
      <div class="row replaced">
        <span>
          "The last register that was replaced is " <b class="address">{saved.domain}</b>"."
        </span>
        <button on.click={download(saved, "-replaced")}>"Download the replaced register"</button>
      </div>
    }
    for i, saved in register.dropped key i {
      <div class="row dropped">
        <span>
          "An unsaved version of " <b class="address">{saved.domain}</b>
          " was dropped when another tab saved."
        </span>
        <button on.click={download(saved, "-unsaved")}>
          if i == 0 { "Download the unsaved version" } else { "Download unsaved version {i + 1}" }
        </button>
      </div>
    }
    for i, text in register.unreadable_texts key i {
      <div class="row unreadable">
        <span>"A register that was saved in this browser couldn't be read."</span>
        <button on.click={Files.download(File([text], "unreadable-register.txt"))}>
          if i == 0 {
            "Download the unreadable register"
          } else {
            "Download unreadable register {i + 1}"
          }
        </button>
      </div>
    }
  </section>
}

fn download(saved: Saved, name_ending: Str = "") {
  Files.download(File([json.encode(saved)], "{saved.domain}{name_ending}.json"))
}
