import router
import extra/code_view { CodeField, Mark }
import widgets/tabs
import ../navigation
import ../register
import ../rules/address
import ../rules/line { Kind }
import ../rules/paste { Lists, Remark }
import ../rules/saved { Saved }
import ../rules/site { Site }

// These outlast the screen, so that a look at another one doesn't lose what has been pasted.
var lists = Lists {}
var typed_domain = ""
var starts_over = false

pub live has_lists = @lists != (Lists {})

table hint(kind: Kind) -> Str {
  :pages     => "Each line has a live page's address, and its title if you have it. With a report, paste its heading line too, so that statuses and titles can be read."
  :redirects => "Each line has an old address and then its new one, or a whole section as /old/* /new/*. With a report, paste its heading line too, so that statuses can be read."
  :links     => "Each line has a page and then an address that it links to."
  :printed   => "Each line has a short link, its target if that's new, and where it's printed."
}

table example(kind: Kind) -> Str {
  :pages     => "/about About us\n/about/team Our team"
  :redirects => "/staff.html /about/team\nRedirect 301 /who /about"
  :links     => "/about /about/team\n/about /staff.html"
  :printed   => "/who Spring brochure\n/team /about/team Business cards"
}

pub view PasteIn() {
  var kind = Kind.pages
  live is_new = register.is_sample or @starts_over
  live domain = if @typed_domain.is_blank() {
    @lists.guess_domain()
  } else {
    address.parse_domain(@typed_domain)
  }

  live before = if @is_new { Site(@domain else "") } else { register.site }
  live reading = paste.read(@before, @lists)
  live lacks_domain = @is_new and @domain is none
  live has_news = Saved(@reading.site) != Saved(@before)

  fn save() {
    summary = "Pasted into {@reading.site.domain}."
    is_done = if @is_new {
      register.start_over(@reading.site, summary)
    } else {
      register.replace_site(@reading.site, summary)
    }

    if not is_done { return }
    (@lists, @typed_domain, @starts_over) = (Lists {}, "", false)
    router.push(navigation.link_to(:overview))
  }

  <header>
    <hgroup>
      <h1>"Paste in"</h1>
      <p>
        "Copy from a spreadsheet, a crawler's report or plain text. Paths and whole URLs both work."
      </p>
    </hgroup>
  </header>
  <div class="stack paste">
    if not register.is_sample {
      <label>
        <input type="checkbox" checked={edit @starts_over}/>
        "Start a new register, in place of {register.site.domain}"
      </label>
    }
    if @is_new {
      <label class="domain">
        "Your site's domain"
        <input
          class="address"
          autocapitalize="off"
          placeholder={@domain else "example.org"}
          value={edit @typed_domain}
        />
        <small>"Leave this blank if your pages are whole URLs."</small>
      </label>
    }
    <tabs.Tabs
      id="lists"
      aria-label="Lists"
      items={Kind.all}
      selected={@kind}
      on.select={@kind = value}
    >
      view label(item) { {item.title} }
    </tabs.Tabs>
    <tabs.Panel id="lists" class="stack">
      <p class="muted">{hint(@kind)}</p>
      match @kind {
        :pages => <ListField kind={:pages} text={edit @lists.pages} remarks={@reading.remarks}/>
        :redirects => <ListField
          kind={:redirects}
          text={edit @lists.redirects}
          remarks={@reading.remarks}
        />
        :links => <ListField kind={:links} text={edit @lists.links} remarks={@reading.remarks}/>
        :printed => <ListField
          kind={:printed}
          text={edit @lists.printed}
          remarks={@reading.remarks}
        />
      }
    </tabs.Panel>
    <dl class="stats">
      for each_kind in Kind.all {
        added = paste.count_in(@reading.site, each_kind) - paste.count_in(@before, each_kind)
        <div><dt>{each_kind.title}</dt><dd>"+{added.with_commas()}"</dd></div>
      }
    </dl>
    <Remarks remarks={@reading.remarks}/>
    <div class="row">
      <button class="primary" disabled={@lacks_domain or not @has_news} on.click={save()}>
        if @is_new { "Start the register" } else { "Add to the register" }
      </button>
      if @lacks_domain { <span class="muted">"Give your site's domain first."</span> }
    </div>
  </div>
}

view ListField(kind: Kind, edit text: Text, remarks: [Remark]) {
  live marks = marks_for(@text, remarks.filter(remark => remark.kind == kind))

  <CodeField
    aria-label="{kind.title} to add"
    value={edit @text}
    placeholder={example(kind)}
    marks={@marks}
    indent="\t"
  />
}

view Remarks(remarks: [Remark]) {
  if remarks.is_empty() { return }

  left_out = remarks.count(remark => remark.fate is :left_out)
  doubtful = remarks.count(remark => remark.fate is :doubtful)
  altered = remarks.count(remark => remark.fate is :altered)

  <div class="remarks">
    <b>
      if left_out > 0 { "{left_out.with_noun("line", "lines")} will be left out. " }
      if doubtful > 0 {
        "{doubtful.with_noun("page", "pages")} may be locked or down. "
      }
      if altered > 0 { "{altered.with_noun("line", "lines")} will be altered." }
    </b>
    <ul tabindex="0">
      for remark in remarks key (remark.kind, remark.line_number) row_height 24 {
        <li><b>"{remark.kind.title}, line {remark.line_number}: "</b>{remark.message}</li>
      }
    </ul>
  </div>
}

fn marks_for(text: Str, remarks: [Remark]) -> List<Mark> {
  lines = text.lines()
  remarks.map(it => Mark { line: it.line_number, start: 0, end: lines[it.line_number - 1].size })
}
