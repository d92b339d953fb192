// The marks on every night, which the browser keeps and its tabs share.
import storage
import ./game
import ./rules/night { Night }
import ./rules/progress { Progress }
import ./rules/work { Work }

live slot = storage.slot("progress", Progress {}, on.outside_change: game.notice_other_tab())
pub live progress = @slot.value

// This also makes it the night last marked.
pub fn record(night: Night, work: Work, is_solved: Bool) {
  @slot.change(it => it.record(night, work, is_solved))
}

// Another tab may have saved marks that this one hasn't heard of yet.
pub fn read_again() { @slot.read_again() }
