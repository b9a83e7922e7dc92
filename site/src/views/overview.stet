// How the site stands, and what to mend next.
import ../register

pub view Overview() {
  <header>
    <hgroup>
      <h1>{register.site.domain}</h1>
    </hgroup>
  </header>
}
