// Command lines that are refused.
import server/scenarios { run_command }
import ./shifts { run_shift, saved_history, with_shifts }

test "a preview needs a history" with scenarios {
  with_shifts(() => {
    result = run_command("--preview days.mbox")
    expect result.exit_code == 2 and result.stdout == ""
    expect result.stderr.contains("--preview needs --history")
  })
}

table Misuse    | arguments: Str                                   | message: Str {
  no_history    | "--forget 1"                                     | "--forget needs --history"
  with_mbox     | "--history line3.history --forget 1 days.mbox"   | "--forget can't be given with an mbox"
  with_input    | "--history line3.history --forget 1 -"           | "--forget can't be given with an mbox"
  with_preview  | "--history line3.history --forget 1 --preview"   | "--forget can't be given with --preview"
  word          | "--history line3.history --forget one"           | "--forget: has to be a whole number"
  fraction      | "--history line3.history --forget 1.5"           | "--forget: has to be a whole number"
  negative      | "--history line3.history --forget -1"            | "--forget: has to be a whole number"
  no_number     | "--history line3.history --forget"               | "--forget needs a value"
  no_mbox       | "--history line3.history"                        | "too few arguments for MBOX"
  empty_preview | "--history line3.history --preview"              | "too few arguments for MBOX"
  just_preview  | "--preview"                                      | "too few arguments for MBOX"
  both_alone    | "--forget 1 --preview"                           | "--preview needs --history"
  mbox_alone    | "--forget 1 days.mbox"                           | "--forget needs --history"
  everything    | "--history line3.history --forget 1 --preview -" | "--forget can't be given with an mbox"
}

test "--forget needs just a history and a whole number, and other commands need an mbox"
    with scenarios {
  misuse = each(Misuse.all)
  with_shifts(() => {
    _ = run_shift("days.mbox")
    before = saved_history()
    result = run_command(misuse.arguments)
    expect result.exit_code == 2 and result.stdout == ""
    expect result.stderr.starts_with("runrules: {misuse.message}")
    expect saved_history() == before
  })
}
