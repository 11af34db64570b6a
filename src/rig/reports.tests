// Reads what the program concludes from a watch. The patience is the default one, of 1 s.
import ./turns { Process }
import /src/buffer { Millis }
import /src/findings
import /src/ledger { Ledger }
import /src/report { Report }
import /src/trend { Trend }

pub fn report_of(ledger: Ledger, shows_all: Bool = false, patience: Millis = 1000) -> Text {
  Report { ledger, shows_all }.text(findings.of(ledger, patience))
}

pub fn history_of(ledger: Ledger, patience: Millis = 1000) -> Text {
  Report { ledger }.history(findings.of(ledger, patience))
}

// Returns the rest of each line that has this start.
pub fn lines_after(start: Str, text: Str) -> List<Text> {
  text.lines().filter_map(line => copy try line.strip_prefix(start))
}

// What the report says: each population's verdict, after its label unless that's "frame", and the
// stage that each section of overdue buffers names.
pub data Outline { verdicts: List<Text>, blamed: List<Text> = [] }

pub const healthy = Outline { verdicts: ["steady turnover"] }

pub fn outline(ledger: Ledger) -> Outline {
  text = report_of(ledger)
  headings = text.lines().filter(line => line.starts_with(`"`))
  Outline {
    verdicts: headings.map(line => copy line.trim_prefix(`"frame": `)),
    blamed: lines_after("Overdue at ", text).map(line => copy line.cut(' ').0),
  }
}

// An overdue buffer, and its last holder.
pub data Blame { pid: Int, inode: Int }

pub fn blames(holder: Process, first: Int, last: Int) -> List<Blame> {
  List.filled_by(last - first + 1, index => Blame { pid: holder.pid, inode: first + index })
}

// What was found of one population, buffer by buffer.
pub data Summary { verdict: Trend, blamed: List<Blame> = [] }

pub fn summaries(ledger: Ledger) -> List<Summary> {
  findings.of(ledger, 1000).map(finding => Summary {
    verdict: finding.verdict,
    blamed: finding.overdue.map(it => Blame {
      pid: it.last_holder.pid,
      inode: Int(it.buffer.id.inode),
    }),
  })
}

pub fn summary(ledger: Ledger) -> Summary {
  [only] = summaries(ledger) else panic("there's one population")
  only
}

// Returns the blame in all the populations, by pid and then by inode.
pub fn all_blame(ledger: Ledger) -> List<Blame> {
  summaries(ledger).flat_map(it => it.blamed).sorted_by(it => (it.pid, it.inode))
}

pub fn blamed_pids(ledger: Ledger) -> List<Int> { all_blame(ledger).map(it => it.pid) }
