// The JSON file that `solve` writes, and that `check` reads.
import json { Json }
import ./rules { Balloon }

pub type Report = | solved(Layout)
pub data Layout { balloons: List<Balloon> }

Report is Json { tag = :member("status") }

pub fn Report.parse(source: [u8]) -> Report { json.decode_strict<Report>(source) }
