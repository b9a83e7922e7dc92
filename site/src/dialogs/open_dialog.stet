import ./add_page { AddPageDialog }
import ./combine { CombineDialog }
import ./dead_ends { DeadEndsDialog }
import ./forward { ForwardDialog, RemoveForwardsDialog }
import ./jobs
import ./print { OutOfPrintDialog, PrintDialog }
import ./rename { RenameDialog }
import ./retire { RetireDialog }

pub view OpenDialog() {
  job = jobs.current else return

  match job {
    :rename(section) => <RenameDialog section={section}/>
    :add_page(path) => <AddPageDialog path={path}/>
    :combine(pages) => <CombineDialog ticked={pages}/>
    :retire(pages) => <RetireDialog pages={pages}/>
    :mend(ends) => <DeadEndsDialog ends={ends}/>
    :forward(path) => <ForwardDialog path={path}/>
    :remove_forwards(paths) => <RemoveForwardsDialog paths={paths}/>
    :print => <PrintDialog/>
    :out_of_print(paths) => <OutOfPrintDialog paths={paths}/>
  }
}
