// Holds README.md's tables to what the scripts in test/ measure.
import io

// Logs each row that isn't a line of README.md, and returns the script's exit code.
pub fn check_rows(rows: [Text]) -> u8 {
  readme = io.read("README.md")
  missing = rows.filter(row => not readme.contains("\n{row}\n"))
  for row in missing { Log.line("README.md lacks the measured row {row}") }
  if missing.is_empty() { 0 } else { 1 }
}
