// The Hints switch. A player can turn off the gauges, the rings and the warnings, and judge by eye.
import storage

live setting = storage.slot("hints", true)
pub live are_on = @setting.value

pub fn switch(is_on: Bool) { @setting.set(is_on) }
