import ./reading/sheet { Layout, read_sheet }
import ./rules/decisions { Verdict }
import ./rules/deployment { Bound }

// What becomes of a lone row, with her decision about it, if the collar was on for just 4 March.
fn outcome(text: Str, verdict: Verdict?, words: Str) -> Text {
  day = Bound.read("2026-03-04")
  deployment = Deployment.between(day, day) else panic("they're in order")
  var decisions = Decisions {}
  if verdict is some(given) { decisions.decide(1, given, "A leap.") }
  decisions.explain(1, words)
  entry = ledger_of(read_sheet(text, Layout {}).rows, [], decisions, deployment)[0]
  "{entry.fate.name}: {entry.reason}"
}

test outcome {
  "2026-03-03 08:00,61,10", none, ""          => "excluded: Before the deployment."
  "2026-03-03 08:00,61,10", :exclude, " "     => "excluded: Before the deployment."
  "2026-03-03 08:00,61,10", :exclude, "Bench" => "excluded: Bench"
  "2026-03-03 08:00,,", :exclude, "Bench"     => "unreadable: No position was recorded."
  "2026-03-04 08:00,61,10", none, ""          => "kept: "
  "2026-03-04 08:00,61,10", :exclude, ""      => "excluded: A leap."
  "2026-03-04 08:00,61,10", :keep, "Seen"     => "kept: Seen"
  "2026-03-05 08:00,61,10", :keep, "Seen"     => "excluded: After the deployment."
}
