// What a command makes of each batch, and the memory that it does that in.
import ./batch { Batch }
import ./compare { Proposal }
import ./groups { Groups }
import ./itemize { Biller, SpelledBlock }
import ./layout
import ./page { Page }
import ./tally { Tally }

pub type Report = bills(Biller) | comparison(Proposal)

pub fn Report.header(self) -> Str {
  match self {
    :bills(_) => itemize.header
    :comparison(_) => compare.header
  }
}

pub fn Report.has_plan(self, name: Str) -> Bool {
  match self {
    :bills(biller) => biller.has_plan(name)
    :comparison(proposal) => proposal.has_plan(name)
  }
}

// One batch's rows of output. Only a comparison has anything in its tally.
pub data Section { page: Page, tally: Tally, core: Int }

// Call this in the file's order, once the page has been written.
pub fn Section.finish(take self, edit tally: Tally) {
  tally.join(@tally)
  Spares.return_buffer(@core, take @page.buffer)
}

pub spec fn Report.rows(self, batch: Batch) -> List<u8> {
  match self {
    :bills(biller) =>
      layout.bills(batch, batch.customers.size, biller.price_list, biller.month_days)
    :comparison(proposal) => proposal.rows(batch, batch.customers.size)
  }
}

// Every plan in the workspace's batch must be in the report's price lists.
pub fn Report.section(self, edit workspace: Workspace) -> Section {
  claim result.page.holds(@rows(old workspace.batch))
  claim if self is :comparison(proposal) {
    proposal.has_tallied(old workspace.batch, workspace.scratch, result.tally)
  }

  core = ThisCore.me()
  var page = Page { buffer: Spares.take_buffer(core) }, tally = Tally {}
  workspace.groups.fill(workspace.batch)
  match self {
    :bills(biller) =>
      biller.write_bills(workspace.batch, workspace.groups, edit workspace.blocks, edit page)
    :comparison(proposal) => {
      tally =
        proposal.write_rows(workspace.batch, workspace.groups, edit workspace.scratch, edit page)
    }
  }

  Section { page, tally, core }
}

pub data Workspace {
  batch: Batch = Batch(),
  groups: Groups = Groups(),
  blocks: List<SpelledBlock> = [],
  scratch: compare.Scratch = compare.Scratch {},
}

pub fn with_workspace<R: Owned, E>(work: fn(edit Workspace) -> R fails E) -> R {
  core = ThisCore.me()
  var workspace = Spares.take_workspace(core)
  result = work(edit workspace)
  Spares.return_workspace(core, workspace)
  result
}

// Memory that the cores have finished with, and which core last filled it. Using it again saves
// clearing it, and it's usually still in that core's cache.
pub data Shelf { workspaces: List<(Int, Workspace)> = [], buffers: List<(Int, List<u8>)> = [] }

pub locked port Spares = Shelf { take_workspace, return_workspace, take_buffer, return_buffer }

fn Shelf.take_workspace(edit self, core: Int) -> Workspace {
  take_spare(edit @workspaces, core) else Workspace {}
}

fn Shelf.return_workspace(edit self, core: Int, take workspace: Workspace) {
  @workspaces.push((core, workspace))
}

fn Shelf.take_buffer(edit self, core: Int) -> List<u8> { take_spare(edit @buffers, core) else [] }

fn Shelf.return_buffer(edit self, core: Int, take buffer: List<u8>) {
  @buffers.push((core, buffer))
}

// Takes the core's own latest one, or else the one that has waited longest.
fn take_spare<T>(edit spares: List<(Int, T)>, core: Int) -> T? {
  if spares.is_empty() { return none }
  (_, spare) = spares.remove(spares.find_last_where(one => one.0 == core) else 0)
  spare
}
