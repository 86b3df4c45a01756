// The best score of any earlier game.
import storage

live record = storage.slot("best", 0)
pub live score = @record.value

pub fn offer(grams: Int) { @record.change(it => it = max(it, grams)) }
