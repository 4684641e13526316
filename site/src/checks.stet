// Judges made screens away from the page, so that a long search can't freeze it.
import worker
import ./rules/design { Design }
import ./rules/verdict { Verdict, judge }
import ./shelf { Made }

data Judged { design: Design, verdict: Verdict }

// Each screen's latest verdict, by its id. It's kept with its design, so it can't outlast an edit.
var latest = Map<Text, Judged>()

pub fn known(made: Made) -> Verdict? {
  judged = try @latest.get(made.id)
  if judged.design == made.version.design { judged.verdict } else { none }
}

pub fn verdict_on(made: Made) -> Verdict {
  if known(made) is some(found) { return found }
  checked = made.version.design
  found = await in_background(() => judge(checked))
  @latest[made.id] = Judged { design: checked, verdict: found }
  found
}

// Keeps a screen's verdict known for as long as this is drawn.
pub view KeepChecked(made: Made) {
  task check {
    restart on made.id, made.version

    _ = await verdict_on(made)
  }
}

// The search ends if its caller is stopped. A worker's script has to be fetched, so with no
// connection, this waits for one.
pub fn in_background<R: Owned + Copy>(search: pure fn() -> R uses nothing) -> R {
  loop {
    if await worker.run(search) is some(found) { return found }
    await sleep(2s)
  }
}
