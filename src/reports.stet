// What a command makes of each batch, and the memory that it does that in.
import ./compare { Proposal }
import ./groups { Groups }
import ./itemize { Biller, SpelledBlock }
import ./page { Page }
import ./tally { Tally }
import ./usage { Batch }

pub type Report = bills(Biller) | comparison(Proposal)

pub fn Report.header(self) -> Str {
  match self {
    :bills(_) => itemize.header
    :comparison(_) => compare.header
  }
}

pub fn Report.has_plan(self, name: Str) -> Bool {
  match self {
    :bills(biller) => biller.has_plan(name)
    :comparison(proposal) => proposal.has_plan(name)
  }
}

// One batch's rows of output. Only a comparison has anything in its tally.
pub data Section { page: Page, tally: Tally }

// Call this in the file's order, once the page has been written.
pub fn Section.finish(take self, edit tally: Tally) {
  tally.join(@tally)
  Spares.return_page(take @page)
}

// Every plan in the workspace's batch must be in the report's price lists.
pub fn Report.section(self, edit workspace: Workspace) -> Section {
  var page = Spares.take_page(), tally = Tally {}
  workspace.groups.fill(workspace.batch)
  match self {
    :bills(biller) =>
      biller.write_bills(workspace.batch, workspace.groups, edit workspace.blocks, edit page)
    :comparison(proposal) => {
      tally =
        proposal.write_rows(workspace.batch, workspace.groups, edit workspace.scratch, edit page)
    }
  }

  Section { page, tally }
}

pub data Workspace {
  batch: Batch = Batch(),
  groups: Groups = Groups(),
  blocks: List<SpelledBlock> = [],
  scratch: compare.Scratch = compare.Scratch {},
}

pub fn with_workspace<R: Owned, E>(work: fn(edit Workspace) -> R fails E) -> R {
  var workspace = Spares.take_workspace()
  result = work(edit workspace)
  Spares.return_workspace(workspace)
  result
}

// Memory that the cores have finished with. Using it again saves clearing it, and it's usually
// still in a cache.
pub data Shelf { workspaces: List<Workspace> = [], pages: List<Page> = [] }

pub locked port Spares = Shelf { take_workspace, return_workspace, take_page, return_page }

fn Shelf.take_workspace(edit self) -> Workspace { @workspaces.pop() else Workspace {} }
fn Shelf.return_workspace(edit self, take workspace: Workspace) { @workspaces.push(workspace) }
fn Shelf.take_page(edit self) -> Page { @pages.pop() else Page {} }
fn Shelf.return_page(edit self, take page: Page) { @pages.push(Page { buffer: take page.buffer }) }
