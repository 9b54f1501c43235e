import ./experiment { Experiment }
import ./night { Night }
import ./verdict { Verdict }
import ./weather { NightNumber }

// All that a night's page of the notebook records. Each list has an item for each run.
pub data Page {
  number: NightNumber,
  night: Night,
  verdicts: List<Verdict>,
  experiments: List<Experiment?>,
  totals_at_dusk: List<Int>,
}
