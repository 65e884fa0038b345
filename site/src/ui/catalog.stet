// The library that's on show, and the settings that it's built from.
import json { Json }
import storage
import worker
import ../level { Draft }
import ../library { Library }
import ../notation { find_mistake, read_drafts }
import ../sample { sample_batch }
import ../solver { Limit }

const usual_limit: Limit = 4

// The designer's own levels are kept as she wrote them, with their comments.
pub data Sources { own_text: Text = "", includes_sample: Bool = true }
Sources is Json

live saved_sources = storage.slot("sources", Sources {})
live saved_limit = storage.slot<Limit>("fold-limit", usual_limit)

pub live sources = @saved_sources.value
pub live limit = @saved_limit.value

// Her text is checked before it's saved, but it or the JSON round it may have been damaged since.
pub live mistake = find_mistake(@sources.own_text)
pub live is_damaged = @mistake is not none or @saved_sources.is_unreadable

// The levels that the library has, or will have once it's solved.
pub live batch = @sources.drafts()

// While a new library is being solved, this is still the last one, with its own limit.
pub var library = Library([], @limit)
pub var is_solving = true

task solve {
  restart on @limit, @sources

  @is_solving = true
  @library = await solved_library(@batch, @limit)
  @is_solving = false
}

fn solved_library(drafts: List<Draft>, fold_limit: Limit) -> Library {
  // If the worker couldn't be loaded, the page does the same work itself. A page test's worker
  // always loads, so only this claim checks that path.
  claim if succeeds and solve_in_worker returned none { result == Library(drafts, fold_limit) }

  solved = await solve_in_worker(drafts, fold_limit)
  solved else Library(drafts, fold_limit)
}

fn solve_in_worker(drafts: List<Draft>, fold_limit: Limit) -> Library? {
  await worker.run(() => Library(drafts, fold_limit))
}

pub fn set_limit(new_limit: Limit) { @saved_limit.set(new_limit) }

pub fn set_sources(new_sources: Sources) { @saved_sources.set(new_sources) }

// Her own levels come first, so that a duplicate in the sample is folded into hers.
fn Sources.drafts(self) -> List<Draft> {
  // Damaged text gives no levels, and the gallery says so.
  own = read_drafts(@own_text) catch _ { [] }
  if @includes_sample { own + sample_batch } else { own }
}
