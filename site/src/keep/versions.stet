// What becomes of a kept town when a tab offers its own version. Another tab may have got there
// first, so the two needn't agree.
import ./record { Record }

// `overtaken` means that the kept town has all of this tab's work and more.
pub type Outcome = replace(Record) | overtaken | keep_both

pub fn reconcile(kept: Record, offered: Record) -> Outcome {
  // A kept town never loses its paint, a market or a year.
  claim if result is :replace(next) {
    next.has_work_of(kept) and next.reached >= kept.reached and next.continues(kept)
  }

  // Nor is the tab's own work left out.
  claim if result is :replace(next) {
    next.has_work_of(offered) and next.reached >= offered.reached and next.shown == offered.shown
  }

  claim if result is :overtaken {
    kept.has_work_of(offered) and kept.journal != offered.journal
  }

  // Only turning the years makes no new entry, and nor does carrying on from what's kept.
  claim (result is :keep_both) == not (kept.has_work_of(offered) or offered.continues(kept))

  if offered.continues(kept) { return :replace(offered) }
  if not kept.has_work_of(offered) { return :keep_both }
  if kept.journal != offered.journal { return :overtaken }
  :replace(Record { ..kept, shown: offered.shown })
}
