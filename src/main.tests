// These tests run the real main on a simulated machine.
import server/scenarios { CommandResult, remove_file, run_command, wait }
import ./sample { edit_release, write_release }

with scenarios

fn with_release(story: fn()) {
  scenarios.run(main, autostart: false, () => {
    write_release()
    story()
  })
}

// ## The plan

test "plan shows each store's lead time and last chance to withdraw" {
  with_release(() => {
    wait(145m)
    expect run_command("plan ch") == CommandResult {
      stdout: """
        STORE    LANGUAGES  LEAD TIME  START BY              WITHDRAW BY
        hondana  ja         20m0s      2027-03-01T11:30:00Z  2027-03-01T12:00:00Z
        inkwell  en fr      26m0s      2027-03-01T11:24:00Z  2027-03-01T13:00:00Z  late
        panels   en         7m0s       2027-03-01T11:43:00Z  2027-03-01T13:30:00Z

        Reviews close    2027-03-01T11:50:00Z
        Decision due     2027-03-01T11:55:00Z
        Earliest cutoff  2027-03-01T12:00:00Z
        Release          2027-03-01T14:00:00Z

        """,
    }
  })
}

test "plan warns of a page that isn't there yet" {
  with_release(() => {
    remove_file("ch/en/2.png")
    run = run_command("plan ch")
    expect run.exit_code == 0
    expect run.stderr == "sameday: en isn't ready: can't read en/2.png: no such file or folder\n"
  })
}

table Mistake       | from: Str          | to: Str             | message: Str {
  no_offset         | "+09:00"           | ""                  | "release_at"
  unknown_field     | `"poll_every"`     | `"pol_every"`       | "pol_every"
  zero_poll         | `"10m"`            | `"0s"`              | "can't be zero"
  negative_cutoff   | `"2h"`             | `"-2h"`             | "must be a length of time"
  unknown_zone      | "Asia/Tokyo"       | "Asia/Kyoto"        | "must be a zone"
  bad_name          | `"name": "panels"` | `"name": "../x"`    | "must be made of letters"
  no_pages          | `["fr/1.png"]`     | "[]"                | "needs at least one page"
  no_territory      | `["JP"]`           | "[]"                | "needs at least one territory"
  none_required     | "true"             | "false"             | "no language is required"
  same_language     | `"language": "fr"` | `"language": "en"`  | "en is listed twice"
  same_store        | `"name": "panels"` | `"name": "inkwell"` | "inkwell is listed twice"
  unlicensed        | `{"ja": `          | `{"en": `           | "ja is required, but no store"
  no_license        | `{"en": ["US"]}`   | `{}`                | "panels has no license"
  no_edition        | `"fr": `           | `"de": `            | "de, which has no edition"
  unknown_territory | `["JP"]`           | `["KR"]`            | "KR, which isn't one of the territories"
}

test "a mistake in the plan is refused with its reason" {
  mistake = each(Mistake.all)
  with_release(() => {
    edit_release(mistake.from, mistake.to)
    run = run_command("plan ch")
    expect run.exit_code == 2 and run.stdout == ""
    expect run.stderr.contains(mistake.message)
  })
}
