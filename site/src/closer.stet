// Whether the picture shows the whole table or a close view, and where that's centered.
import storage
import ./mend
import ./rules/frame { close_on, whole_table }

live setting = storage.slot("closer", false, on.outside_change: center())
pub live is_on = @setting.value

var middle = mend.cake.center()

pub live frame = if @is_on { close_on(@middle) } else { whole_table }

fn center() { @middle = mend.cake.center() }

pub fn toggle() {
  center()
  @setting.set(not @is_on)
}
