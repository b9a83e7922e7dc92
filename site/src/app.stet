import browser
import icons { Icon }
import site
import widgets/toasts
import widgets/tooltips
import ./dialogs/jobs
import ./dialogs/open_dialog { OpenDialog }
import ./navigation { Screen }
import ./register
import ./views/backup { Backup }
import ./views/copy_out { CopyOut }
import ./views/forwards { Forwards }
import ./views/links { PageLinks }
import ./views/overview { Overview }
import ./views/pages { Pages }
import ./views/paste_in { PasteIn }
import ./views/printed { PrintedLinks }
import ./views/top_bar { TopBar }
import ./views/trace { TraceSheet }

const config = site.Config { base: "./" }

// Apart from a paste or a backup, no screen or dialog can go around `changes.apply` and its rules.
// Backup has to go through `start_over`, which keeps the register that it replaces.
claim never uses register.replace_site except [register.make_change, register.start_over, PasteIn]
claim never uses register.start_over except [PasteIn, Backup]

task start_each_screen_at_the_top {
  restart on navigation.screen

  Window.scroll_to("frame")
}

// router.ask_before_leaving would also ask between screens, where nothing is lost.
task ask_before_losing_work {
  run while paste_in.has_lists
    or jobs.current is not none
    or register.is_unsaved
    or register.is_replaced_unsaved
    or not register.dropped.is_empty()

  window.on_beforeunload(leaving => leaving.prevent_default())
  await until false
}

view Page() {
  <div class="shell side" id="frame">
    <header>
      <a class="brand" href={navigation.link_to(:overview)}>
        <Icon name={icons.signpost}/>"Page Move Register"
      </a>
      <nav>
        for screen in Screen.all {
          <a
            href={navigation.link_to(screen)}
            aria-current={if screen == navigation.screen { "page" }}
          >
            <ScreenIcon screen={screen}/>
            {screen.title}
          </a>
        }
      </nav>
      <small class="muted wide-only privacy">
        "Your work is kept in this browser, and is sent nowhere."
      </small>
    </header>
    <main class="flow">
      <TopBar/>
      match navigation.screen {
        :overview => <Overview/>
        :pages => <Pages/>
        :forwards => <Forwards/>
        :printed => <PrintedLinks/>
        :links => <PageLinks/>
        :paste => <PasteIn/>
        :copy_out => <CopyOut/>
      }
    </main>
    if navigation.traced is some(typed) { <TraceSheet typed={typed}/> }
    <OpenDialog/>
    <tooltips.Tooltips/>
    <toasts.ToastList/>
  </div>
}

view ScreenIcon(screen: Screen) {
  match screen {
    :overview => <Icon name={icons.gauge}/>
    :pages => <Icon name={icons.files}/>
    :forwards => <Icon name={icons.corner_down_right}/>
    :printed => <Icon name={icons.printer}/>
    :links => <Icon name={icons.link}/>
    :paste => <Icon name={icons.clipboard_paste}/>
    :copy_out => <Icon name={icons.clipboard_copy}/>
  }
}
