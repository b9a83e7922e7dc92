import browser
import json
import widgets/toasts
import ../register
import ../rules/saved { Saved }

var files_opened = 0

action open_backup(file: File) {
  queue if running

  text = await Files.read_text(file) else ""
  if json.try_decode<Saved>(text)?.restore() is some(site) {
    register.replace_site(site, "Opened the backup of {site.domain}.")
  } else {
    toasts.show("That file isn't a valid backup.", kind: :error)
  }

  // A new key replaces the field, so that the same file can be chosen again.
  @files_opened += 1
}

pub view Backup() {
  <section class="stack">
    <hgroup>
      <h2>"Backup"</h2>
      <p>
        "A backup has the whole register, to keep or to give to a colleague. Opening one replaces this register."
      </p>
    </hgroup>
    <div class="row backup">
      <button on.click={download()}>"Download a backup"</button>
      <label>
        "Open a backup"
        <input
          type="file"
          accept=".json"
          key={@files_opened}
          on.change={for file in event.files { open_backup(file) }}
        />
      </label>
    </div>
  </section>
}

fn download() {
  Files.download(File([json.encode(Saved(register.site))], "{register.site.domain}.json"))
}
