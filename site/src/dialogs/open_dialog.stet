import ./add_page { AddPageDialog }
import ./combine { CombineDialog }
import ./dead_ends { DeadEndsDialog }
import ./retire { RetireDialog }
import ./jobs
import ./rename { RenameDialog }

pub view OpenDialog() {
  job = jobs.current else return

  match job {
    :rename(section) => <RenameDialog section={section}/>
    :add_page(path) => <AddPageDialog path={path}/>
    :combine(pages) => <CombineDialog pages={pages}/>
    :retire(pages) => <RetireDialog pages={pages}/>
    :mend(ends) => <DeadEndsDialog ends={ends}/>
  }
}
