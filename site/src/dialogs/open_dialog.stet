import ./add_page { AddPageDialog }
import ./jobs
import ./rename { RenameDialog }

pub view OpenDialog() {
  job = jobs.current else return

  match job {
    :rename(section) => <RenameDialog section={section}/>
    :add_page(path) => <AddPageDialog path={path}/>
  }
}
