// The emails that tests give to the program, and ways to read its reports back.

pub fn separator(sender: Str) -> Text { "From {sender}@plant.example Thu Jan  7 06:00:00 2027\n" }

// The Message-ID is <id@plant.example>, if there's an id.
pub fn usual_header(sender: Str, subject: Str, id: Str? = none) -> Text {
  id_field = id.map(name => "\nMessage-ID: <{name}@plant.example>") else ""
  "From: {sender}@plant.example\nSubject: {subject}{id_field}"
}

// An alert as it's saved in an mbox. Its subject is like "Bore 101" or "Subgroup 101", or is
// "Alert" if it has no subgroup. A `header` takes the place of the whole usual one.
pub fn alert_email(
  measurements: Str,
  sender: Str = "line3",
  chart: Str? = none,
  subgroup: Int? = none,
  id: Str? = none,
  center_line: Str = "10",
  sigma: Str = "0.1",
  header: Str? = none,
) -> Text {
  subject = subgroup.map(number => "{chart else "Subgroup"} {number}") else "Alert"
  var email = "{separator(sender)}{header else usual_header(sender, subject, id)}\n\n"
  if chart is some(name) { email.add("Chart: {name}\n") }
  if subgroup is some(number) { email.add("Subgroup: {number}\n") }
  email + "Center line: {center_line}\nSigma: {sigma}\nMeasurements: {measurements}\n\n"
}

// An alert from a@plant.example, whose mean is its distance from the center line in sigmas.
pub fn in_sigmas(mean: Str, header: Str = "Subject: Alert") -> Text {
  alert_email(mean, sender: "a", center_line: "0", sigma: "1", header: header)
}

// The lines of a report's signals, with each point known only by its subgroup.
pub fn unnumbered_signals(report: Str) -> List<Text> {
  report.lines().filter_map(line => {
    if line.starts_with("Rule ") {
      copy line
    } else {
      line.cut_text(", subgroup ").1.map(rest => copy rest)
    }
  })
}
