import browser
import json
import uploads
import widgets/toasts
import ../register
import ../rules/saved { Saved }

action open_backup(file: File) {
  queue if running

  text = await Files.read_text(file) else ""
  if json.try_decode<Saved>(text)?.restore() is some(site) {
    register.replace_site(site, "Opened the backup of {site.domain}.")
  } else {
    toasts.show("That file isn't a valid backup.", kind: :error)
  }
}

pub view Backup() {
  <section class="stack">
    <hgroup>
      <h2>"Backup"</h2>
      <p>
        "A backup has the whole register, to keep or to give to a colleague. Opening one replaces this register."
      </p>
    </hgroup>
    <div class="row">
      <button on.click={download()}>"Download a backup"</button>
      <uploads.FileButton accept=".json" on.files={for file in value { open_backup(file) }}>
        "Open a backup"
      </uploads.FileButton>
    </div>
  </section>
}

fn download() {
  Files.download(File([json.encode(Saved(register.site))], "{register.site.domain}.json"))
}
