// What the union's file doesn't back up on a sheet.
import ../rules/discrepancies { Discrepancy }
import ./wording

pub view Warning(found: [Discrepancy]) {
  if not found.is_empty() {
    <p class="alert warning">
      "For the committee to check: the union's file shows {found.map(wording.on_file).join("; ")}."
    </p>
  }
}
