// Which screen is showing and which address is being traced. Both are in the query string, so Back
// works and the page can be served from any folder.
import router

pub table Screen | title: Str {
  overview       | "Overview"
  pages          | "Pages"
  forwards       | "Forwards"
  printed        | "In print"
  links          | "Links"
  paste          | "Paste in"
  copy_out       | "Copy out"
}

pub live screen = Screen.from_name(router.query("view") else "") else Screen.overview
pub live traced = router.query("trace")

pub fn link_to(screen: Screen) -> Href { "?view={screen.name}" }

pub fn trace_link(address: Str) -> Href { "?view={@screen.name}&trace={address}" }

pub fn close_trace() { router.push(link_to(@screen)) }
