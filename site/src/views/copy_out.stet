import browser
import icons { Icon }
import extra/code_view
import widgets/tabs
import widgets/toasts
import ../navigation
import ../register
import ../rules/formats { Format }
import ./backup { Backup }
import ./parts { LinkLoops }

var format = Format.csv
var ends_in_slash = false

pub view CopyOut() {
  live list = formats.write(register.site, @format, @ends_in_slash)

  action copy_list() {
    skip if running

    if await Clipboard.write(@list) {
      toasts.show("Copied the list.", kind: :success)
    } else {
      toasts.show("This browser wouldn't copy it. Download it instead.", kind: :error)
    }
  }

  <header>
    <hgroup>
      <h1>"Copy out"</h1>
      <p>
        "The forwarding list has {register.site.forwards.count().with_noun("forward", "forwards")}. It takes the place of the redirects that were registered."
      </p>
    </hgroup>
    <button on.click={Files.download(File([@list], @format.file_name))}>
      <Icon name={icons.download}/>"Download"
    </button>
    <button class="primary" on.click={copy_list()}>
      <Icon name={icons.clipboard_copy}/>"Copy the list"
    </button>
  </header>
  <LinkLoops/>
  <Readiness/>
  <tabs.Tabs
    id="formats"
    aria-label="Format"
    items={Format.all}
    selected={@format}
    on.select={@format = value}
  >
    view label(item) { {item.label} }
  </tabs.Tabs>
  <tabs.Panel id="formats" class="stack copy-out">
    <div class="row">
      <span class="muted">{@format.advice}</span>
      <label class="end">
        <input type="checkbox" checked={edit @ends_in_slash}/>"My pages end in a slash"
      </label>
    </div>
    <code_view.Code text={@list} title={@format.file_name}/>
  </tabs.Panel>
  <Backup/>
}

view Readiness() {
  (dead_ends, chains) = (register.survey.dead_ends.size, register.survey.chains.size)

  if dead_ends + chains == 0 {
    <p class="all-clear">
      <Icon name={icons.circle_check}/>"There are no dead ends or chains left."
    </p>
  } else {
    <p class="alert warning">
      <span>
        "The site still has {dead_ends.with_noun("dead end", "dead ends")} and {chains.with_noun("chain", "chains")}. "
        <a href={navigation.link_to(:overview)}>"Mend them"</a>
      </span>
    </p>
  }
}
