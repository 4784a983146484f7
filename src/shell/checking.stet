// `check` and `seal`.
part of shell

// Refuses if there are no checksums, so that an erased chip doesn't pass.
fn Shell.findings(self) -> List<Finding> {
  version = @loaded().version()
  if not @catalog.has(version) {
    fail Refusal { message: "no layout was given for version {version}, so there are no checksums" }
  }

  findings = checksums.check(@loaded().memory, @layout())
  if findings.is_empty() {
    fail Refusal { message: "layout version {version} has no checksums" }
  }

  findings
}

fn Shell.check(self) {
  findings = @findings()
  for finding in findings { Console.print(reports.finding_line(finding)) }
  if findings.any(finding => finding.verdict != :ok) {
    fail Refusal { message: "not every checksum is ok" }
  }
}

fn Shell.seal(edit self) {
  findings = @findings()
  if findings.first_where(finding => finding.verdict == :past_the_end) is some(finding) {
    fail past_the_end(finding.name, @loaded())
  }

  if findings.all(finding => finding.verdict == :ok) {
    Console.print("nothing to seal")
    return
  }

  if @damage.to_ask_about(@layout()) is some(origin) {
    if not dialog.confirm(reports.damage_warning(origin), "Seal anyway?") {
      Console.print("nothing was written")
      return
    }

    @damage.agree_to(origin)
  }

  edit image = @image else panic("an image is loaded")
  Console.print(reports.seal_done(sealing.seal(edit image, @catalog.layout(image.version()))))
}
