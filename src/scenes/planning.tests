// What plan shows, and the mistakes that it refuses.
import server/scenarios { CommandResult, Peers, remove_file, run_command, wait }
import ./helpers/edits { Mistake }
import ./helpers/fake_stores
import ./helpers/sample { edit_release }
import ./helpers/saved_record { Decision }
import ./helpers/scene { with_release }

with scenarios, Peers = fake_stores.new()

test "plan shows each store's lead time and last chance to withdraw" {
  with_release(() => {
    wait(145m)
    expect run_command("plan ch") == CommandResult {
      stdout: """
        STORE    LANGUAGES  LEAD TIME  START BY              WITHDRAW BY
        hondana  ja         20m0s      2027-03-01T11:30:00Z  2027-03-01T12:00:00Z
        inkwell  en fr      26m0s      2027-03-01T11:24:00Z  2027-03-01T13:00:00Z  late
        panels   en         7m0s       2027-03-01T11:43:00Z  2027-03-01T13:30:00Z

        Reviews close    2027-03-01T11:50:00Z
        Decision due     2027-03-01T11:55:00Z
        Earliest cutoff  2027-03-01T12:00:00Z
        Release          2027-03-01T14:00:00Z

        """,
    }
  })
}

test "plan warns of a page that isn't there yet" {
  with_release(() => {
    remove_file("ch/en/2.png")
    run = run_command("plan ch")
    expect run.exit_code == 0
    expect run.stderr == "sameday: en isn't ready: can't read en/2.png: no such file or folder\n"
  })
}

test "a mistake in the plan is refused with its reason" {
  mistake = each(Mistake.all)
  with_release(() => {
    edit_release(mistake.from, mistake.to)
    run = run_command("plan ch")
    expect run.exit_code == 2 and run.stdout == ""
    expect run.stderr.contains(mistake.message)
  })
}
