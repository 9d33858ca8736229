// What the whole essay shares: the reader's sleeve, the machine, and the sample knitted from them.
import ./rules/gauge { Gauge }
import ./rules/machine { Machine }
import ./rules/piece { Piece }
import ./rules/sleeve { Sleeve }

pub const sample_gauge = Gauge { width: 5000, height: 3600 }

pub var sleeve = Sleeve(:classic)
pub var machine = Machine { most_stitches: 3, fewest_rows: 2 }

pub live sample = Piece.from_drawing(@sleeve.outline, @machine, sample_gauge)
