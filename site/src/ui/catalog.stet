// The library that's on show, and the settings that it's built from.
import storage
import worker
import ../library { Library }
import ../sample { sample_batch }
import ../solver { Limit }

const usual_limit: Limit = 4

live saved_limit = storage.slot<Limit>("fold-limit", usual_limit)

pub live limit = @saved_limit.value

// While a new library is being solved, this is still the last one, with its own limit.
pub var library = Library([], usual_limit)
pub var is_solving = true

task solve {
  restart on @limit

  @is_solving = true
  fold_limit = @limit
  solved = await worker.run(() => Library(sample_batch, fold_limit))

  // If the worker couldn't be loaded, the page does the work itself.
  @library = solved else Library(sample_batch, fold_limit)
  @is_solving = false
}

pub fn set_limit(new_limit: Limit) { @saved_limit.set(new_limit) }
