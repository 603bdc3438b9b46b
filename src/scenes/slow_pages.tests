// Pages that are slow to read, or stall.
import server/scenarios {
  Behavior, Peers, checkpoint, remove_file, run_command, set_disk_fault, set_peer,
  set_peer_behavior, start_command, wait, write_file,
}
import ./helpers/amending { new_ja, with_corrected_page }
import ./helpers/expectations { expect_decision_at, shortfalls }
import ./helpers/fake_stores
import ./helpers/sample { edit_release }
import ./helpers/scene {
  Language, all_but_panels, everything, finish, finish_reviews, moment_of, run_for, time_to_orders,
  wait_until, with_release, with_release_out,
}
import ./helpers/troubles { Holdup, break_schedules, crash_while_waiting_for, reject_at }

with scenarios, Peers = fake_stores.new()

fn stall_page(language: Str) { set_disk_fault(:stalled("ch/{language}/1.png")) }

fn set_margin(margin: Duration) {
  edit_release(`"poll_every"`, "\"margin\": \"{margin}\", \"poll_every\"")
}

const all_but_french: List<Text> = ["en at inkwell", "en at panels", "ja at hondana"]

test "a release goes ahead on time without a language whose page stalls" {
  with_release(() => {
    finish_reviews()
    set_margin(60s)
    wait_until("11:57:25")
    stall_page("fr")
    process = start_command("run ch")
    expect_decision_at(process, "11:58:00", published: all_but_french)

    run = finish(process)
    expect run.exit_code == 0
    expect run.stdout.contains("fr        can't read fr/1.png: it wasn't read in 30 seconds\n")
  })
}

test "amend submits a correction at once while another language's page stalls" {
  with_corrected_page(() => {
    wait_until("11:34:55")  // Its review will end 5 seconds before it closes.
    stall_page("fr")
    process = start_command("amend ch")
    wait_until("11:50:00")
    expect Peers.holds("hondana", "ja") == new_ja

    amended = finish(process)
    expect amended.exit_code == 5 and shortfalls(amended) == ["fr at inkwell old pages"]
  })
}

test "a page that's being read as amend's update ends isn't called unreadable" {
  with_corrected_page(() => {
    process = start_command("amend ch")
    wait(20m - 1s)  // The next poll finds the approval.
    stall_page("fr")
    wait(10s)
    set_disk_fault(:ok)
    amended = finish(process)
    expect amended.exit_code == 0 and not amended.stderr.contains("can't read")
  })
}

test "a page is unreadable after 30 seconds, and no sooner" {
  with_release(() => {
    stall_page("fr")
    planned = start_command("plan ch")
    process = start_command("run ch")
    wait(29s)
    expect not process.stderr().contains("can't read") and planned.exit_code() is none

    wait(2s)
    for command in [planned, process] {
      expect command.stderr().contains("can't read fr/1.png: it wasn't read in 30 seconds")
    }

    set_disk_fault(:ok)
    expect finish(process).exit_code == 0 and Peers.will_publish() == everything
  })
}

type MarginSeconds = Int where 2 <= it <= 120
type LeadSeconds = Int where 0 <= it <= 100

test "whenever a page stalls, the decision is on time and only its own language is lost" (
  language: Language,
  margin_seconds: MarginSeconds,
  lead_seconds: LeadSeconds,
) {
  set_time_limit(120s)
  margin = 1s * margin_seconds
  with_release(() => {
    finish_reviews()
    set_margin(margin)
    reject_at("panels")  // So the reviews last until they close.
    reviews_close = moment_of("12:00:00") - margin * 2
    wait(reviews_close - 2m - Clock.now())
    process = start_command("run ch")
    wait(reviews_close - 100ms - 1s * lead_seconds - Clock.now())
    stall_page(language.name)

    // The other languages keep at least half the margin for their orders.
    run = finish(process)
    if language is :fr {
      expect Clock.now() < reviews_close + margin / 2 + 500ms
      expect run.exit_code == 0 and Peers.will_publish() == ["en at inkwell", "ja at hondana"]
    } else {
      expect Clock.now() < reviews_close + margin + 500ms
      expect run.stdout.starts_with("tide-42 is postponed: no store approved {language.name} in")
      expect run.exit_code == 1 and Peers.will_publish().is_empty()
    }
  })
}

test "a page that's slow as the reviews close still counts, if it's read in time" {
  (language, delay) = each(("fr", 9s), ("ja", 19s))
  with_release(() => {
    finish_reviews()
    set_margin(20s)
    reject_at("panels")
    process = start_command("run ch")
    wait_until("11:59:19.900")
    stall_page(language)
    wait(delay)
    set_disk_fault(:ok)
    run = finish(process)
    expect run.exit_code == 0 and Peers.will_publish() == all_but_panels
    expect not run.stderr.contains("can't read")
  })
}

test "a language that runs out of time as the reviews close is reported as that" {
  language = each("fr", "ja")
  with_release(() => {
    finish_reviews()
    set_margin(20s)
    reject_at("panels")
    process = start_command("run ch")
    wait_until("11:59:19.900")
    stall_page(language)
    run = finish(process)
    expect run.stdout.contains("{language}        its pages weren't checked in time\n")
    expect not run.stderr.contains("can't read")
  })
}

test "while a page stalls, each poll still sees an edit to another page or to release.json" {
  command = each("run ch", "amend ch")
  is_page = each(true, false)
  (stalled, edited, store) = each(("fr", "ja", "hondana"), ("ja", "fr", "inkwell"))
  with_release(() => {
    if command == "amend ch" { expect run_command("run ch").exit_code == 0 }
    edit_release(`"10m"`, `"2s"`)
    write_file("ch/{edited}/1.png", "a draft")
    process = start_command(command)
    wait(1s)
    stall_page(stalled)
    wait(4s)

    since = checkpoint()
    if is_page {
      write_file("ch/{edited}/1.png", "corrected")
    } else {
      edit_release(`"2s"`, `"3s"`)
    }

    wait(2s)
    if is_page {
      uploads = since.outgoing_calls("PUT /pages").map(call => (call.peer, call.body))
      expect uploads == [(store, "corrected")]
    } else if command == "run ch" {
      expect process.exit_code() == 1
    } else {
      expect process.stderr().contains("tide-42 goes ahead")
    }

    process.signal(:kill)
  })
}

test "after a crash, a page that stalls takes no time from another language's store" {
  language = each("fr", "ja")
  with_release(() => {
    edit_release(`"ja", "required": true`, `"ja", "required": false`)
    crash_while_waiting_for("panels")
    wait_until("11:59:20")  // The decision is due in 20 seconds.
    stall_page(language)
    set_peer_behavior("inkwell", Behavior { path: "/releases", response: :slow(9s) })
    process = start_command("run ch")
    wait_until("11:59:41")
    expect process.stderr().contains("T11:59:40Z tide-42 goes ahead")
    expect finish(process).exit_code == 0
    expect Peers.will_publish()
      == all_but_panels.filter(listing => not listing.starts_with(language))
  })
}

test "a page that no order is for doesn't hold up a later run" {
  was_killed = each(false, true)
  with_release(() => {
    remove_file("ch/fr/1.png")
    if was_killed { break_schedules("panels", :status(500)) }
    _ = run_for("run ch", 171m, :kill)
    set_peer("panels", :ok)
    write_file("ch/fr/1.png", "page fr/1")
    set_disk_fault(:stalled("ch/fr/1.png"), optional: true)
    expect start_command("run ch").wait_for_exit(1s) == 0
  })
}

test "a page of a killed amend's order holds up neither a correction nor a postponement" {
  is_lost = each(false, true)
  with_release_out(() => {
    write_file("ch/fr/1.png", "corrected")
    Holdup.acts_late.start("inkwell")
    _ = run_for("amend ch", time_to_orders, :kill)
    set_peer("inkwell", :ok)
    expect Peers.holds("inkwell", "fr").size == 2

    if is_lost { Peers.drop_schedules("hondana") } else { write_file("ch/ja/1.png", "redrawn") }
    set_disk_fault(:stalled("ch/fr/1.png"), optional: is_lost)
    since = checkpoint()
    process = start_command("amend ch")
    wait(1s)
    if is_lost {
      expect Peers.will_publish().is_empty()
    } else {
      expect since.outgoing_calls("PUT /pages").map(call => call.body) == ["redrawn"]
    }

    set_disk_fault(:ok)
    expect finish(process).exit_code == if is_lost { 1 } else { 0 }
  })
}

type Reader = first_run | second_run | amend

test "whatever stops a command while it reads a good page, the page isn't blamed" {
  reader = each(Reader.all)
  is_signal = each(true, false)
  with_release(() => {
    if reader is not :first_run { expect run_command("run ch").exit_code == 0 }
    edit_release(`"10m"`, `"2s"`)
    stall_page("fr")
    process = start_command(if reader is :amend { "amend ch" } else { "run ch" })
    wait(5s)
    if is_signal { process.signal(:int) } else { edit_release(`"2s"`, `"3s"`) }
    wait(5s)
    set_disk_fault(:ok)

    run = finish(process)
    expect not run.stderr.contains("can't read") and not run.stdout.contains("can't read")
    expect run.exit_code == if reader is :first_run { 1 } else { 0 }
  })
}
