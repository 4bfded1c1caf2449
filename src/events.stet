// What happens in the background while a command runs. The station never reads these back.
import ./clock { Micros }

pub type Happening =
  | power_off
  | power_on(missed_echoes: Int)
  | rebuilt(whole_files: Int)  // the station has heard everything that outlasted the cut
  | replenished(copies: Int)   // and has no more replacements waiting
  | lost(name: Text)

pub data Event { time: Micros, what: Happening }
