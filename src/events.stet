// What happens in the background while a command runs. The station never reads these back.
import ./clock { Micros }

pub type Happening = lost(name: Text)

pub data Event { time: Micros, what: Happening }
