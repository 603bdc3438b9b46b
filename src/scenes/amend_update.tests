// The new orders that amend sends.
import tasks
import server/scenarios {
  Behavior, Peers, checkpoint, move_clock, remove_file, run_command, set_disk_fault, set_peer,
  set_peer_behavior, start_command, wait, write_file,
}
import ./helpers/amending {
  new_ja, old_ja, start_held_up_amend, with_corrected_page, with_panels_left_out,
}
import ./helpers/expectations { shortfalls }
import ./helpers/fake_stores
import ./helpers/sample { edit_release }
import ./helpers/scene {
  Tenths, all_but_panels, everything, finish, time_now, wait_until, with_release, with_release_out,
}
import ./helpers/troubles { Holdup, break_schedules }

with scenarios, Peers = fake_stores.new()

// ## A listing with no order

test "a late store joins by its own cutoff, and the others are left alone" {
  with_panels_left_out(() => {
    wait_until("13:14:50")
    since = checkpoint()
    amended = run_command("amend ch")
    expect amended.exit_code == 0 and Peers.will_publish() == everything
    expect since.outgoing_calls("PUT").all(call => call.peer == "panels")
    expect since.outgoing_calls("PUT /releases").size == 1
    expect since.outgoing_calls("DELETE").is_empty()

    run = run_command("run ch")
    expect run.exit_code == 0 and run.stdout == amended.stdout
  })
}

test "a review closes two margins before its listing's cutoff, and isn't begun after that" {
  is_closed = each(false, true)
  with_panels_left_out(() => {
    wait_until(if is_closed { "13:20:00" } else { "13:15:01" })
    since = checkpoint()
    amended = run_command("amend ch")
    expect amended.exit_code == 5 and time_now() == "13:20"
    expect shortfalls(amended) == ["en at panels not scheduled"]
    expect since.outgoing_calls("PUT /releases").is_empty()
    expect since.outgoing_calls("").any(call => call.peer == "panels") == not is_closed

    state = if is_closed { "not scheduled" } else { "in review" }
    expect amended.stdout.contains("panels   en        {state}\n")
  })
}

test "a new order is tried until one margin before its cutoff, and is then withdrawn" {
  is_in_time = each(true, false)
  with_panels_left_out(() => {
    break_schedules("panels", :status(500))
    process = start_command("amend ch")
    wait_until(if is_in_time { "13:24:50" } else { "13:25:00" })
    set_peer("panels", :ok)
    amended = finish(process)
    expect amended.exit_code == if is_in_time { 0 } else { 5 }
    expect Peers.will_publish() == if is_in_time { everything } else { all_but_panels }
  })
}

test "a machine that wakes past a listing's deadline sends no order" (seconds: Tenths) {
  with_panels_left_out(() => {
    edit_release(`"10m"`, `"7s"`)
    wait_until("13:10:00")
    Holdup.overloaded.start("panels")
    process = start_command("amend ch")
    wait(6m + 100ms * seconds)
    since = checkpoint()
    move_clock(10m)
    set_peer("panels", :ok)
    expect finish(process).exit_code == 5 and since.outgoing_calls("PUT /releases").is_empty()
  })
}

test "a lost order that isn't the last of its language gets a new one, in the plan's order" {
  is_dropped = each(true, false)
  with_release_out(() => {
    first = run_command("run ch")
    if is_dropped { Peers.drop_schedules("inkwell") } else { Peers.delay_schedules("inkwell") }
    amended = run_command("amend ch")
    expect amended.exit_code == 0 and amended.stdout == first.stdout
    expect Peers.will_publish() == everything
  })
}

test "amend can make an incomplete release whole again" {
  with_release_out(() => {
    wait_until("13:10:00")
    for store in ["inkwell", "panels"] { Peers.drop_schedules(store) }
    Peers.add_quirk("panels", :refuses_schedules)
    expect run_command("amend ch").stdout.starts_with("tide-42 is incomplete: no store has en.")

    Peers.drop_quirk("panels", :refuses_schedules)
    amended = run_command("amend ch")
    expect amended.exit_code == 5 and amended.stdout.starts_with("tide-42 goes ahead")
    expect Peers.will_publish() == ["en at panels", "ja at hondana"]
    expect run_command("run ch").exit_code == 0
  })
}

test "a new order that can't be saved isn't sent" {
  with_panels_left_out(() => {
    set_disk_fault(:full)
    since = checkpoint()
    amended = run_command("amend ch")
    expect amended.exit_code == 4 and since.outgoing_calls("PUT /releases").is_empty()
    expect shortfalls(amended) == ["en at panels not scheduled"]
  })
}

// ## Replacing an order

test "a corrected page gets a new order, and only then is the old one withdrawn" {
  with_corrected_page(() => {
    since = checkpoint()
    amended = run_command("amend ch")
    expect amended.exit_code == 0 and Peers.holds("hondana", "ja") == new_ja
    expect Peers.will_publish() == everything and Peers.listings_emptied().is_empty()
    expect since.outgoing_calls("PUT /pages").map(call => call.body) == ["corrected"]
    expect since.outgoing_calls("PUT /releases").size == 1
    expect amended.stdout.contains("hondana  ja        scheduled\n")

    run = run_command("run ch")
    expect run.exit_code == 0 and run.stdout == amended.stdout
    expect run_command("withdraw ch").exit_code == 0 and Peers.will_publish().is_empty()
  })
}

test "each listing is replaced as soon as its own store approves, past another's cutoff" {
  with_release_out(() => {
    wait_until("12:10:00")
    for page in ["ja/1", "en/1"] { write_file("ch/{page}.png", "corrected") }
    process = start_command("amend ch")
    wait(11m)
    expect Peers.holds("panels", "en") == ["corrected in US"]
    expect Peers.holds("inkwell", "en") == ["page en/1 in US FR"]

    amended = finish(process)
    expect Peers.holds("inkwell", "en") == ["corrected in US FR"]
    expect amended.exit_code == 5 and shortfalls(amended) == ["ja at hondana old pages"]
  })
}

// The release has gone ahead with en at inkwell in US alone, and FR has since been licensed.
fn with_wider_license(story: fn()) {
  with_release(() => {
    edit_release(`["US", "FR"]`, `["US"]`)
    expect run_command("run ch").exit_code == 0
    edit_release(`["US"], "fr"`, `["US", "FR"], "fr"`)
    story()
  })
}

test "a wider license gets a new order, and the same one in another order doesn't" {
  with_wider_license(() => {
    expect run_command("amend ch").exit_code == 0 and Peers.listings_emptied().is_empty()
    expect Peers.holds("inkwell", "en") == ["page en/1 in US FR"]

    edit_release(`["US", "FR"]`, `["FR", "US"]`)
    since = checkpoint()
    expect run_command("amend ch").exit_code == 0 and since.outgoing_calls("PUT").is_empty()
  })
}

type Setback = rejected | refused | other_terms | unconfirmed | loses_approval | last_poll_rejects

test "if the new order comes to nothing, it's withdrawn and the old one stays" {
  setback = each(Setback.all)
  with_corrected_page(() => {
    if setback is :rejected { write_file("ch/ja/1.png", "a typo") }
    if setback is :refused { Peers.add_quirk("hondana", :refuses_schedules) }
    if setback is :other_terms { Peers.add_quirk("hondana", :schedules_early) }
    if setback is :unconfirmed | :loses_approval { Peers.add_quirk("hondana", :fails_schedules) }
    if setback is :last_poll_rejects { break_schedules("hondana", :slow(4s)) }
    process = start_command("amend ch")
    wait(20m + 6s)
    if setback is :loses_approval | :last_poll_rejects {
      Peers.retract_page("hondana", "corrected")
    }

    amended = finish(process)
    expect amended.exit_code == 5 and shortfalls(amended) == ["ja at hondana old pages"]
    expect amended.stdout.contains("hondana  ja        scheduled\n")
    expect Peers.holds("hondana", "ja") == old_ja and Peers.listings_emptied().is_empty()
    expect time_now() == match setback {
      :rejected => "11:50"
      :unconfirmed => "11:55"
      :loses_approval => "10:00"
      :refused | :other_terms | :last_poll_rejects => "09:50"
    }
  })
}

test "an old order doesn't stay on an approval that's taken back during the update" {
  is_order_out = each(true, false)
  with_wider_license(() => {
    if is_order_out {
      Peers.add_quirk("inkwell", :fails_schedules)
    } else {
      Peers.answer_polls("inkwell", 500, "")
    }

    process = start_command("amend ch")
    wait(1m)
    Peers.approve_again("inkwell")
    Peers.retract_page("inkwell", "page en/1")
    wait(10m)
    expect Peers.holds("inkwell", "en").is_empty()
    expect shortfalls(finish(process))[0] == "en at inkwell not scheduled"
  })
}

test "a listing goes by the earlier of its order's cutoff and a corrected one" {
  (cutoff, end) = each(("150m", "11:25"), ("1h", "11:55"))
  with_corrected_page(() => {
    edit_release(`"2h"`, "\"{cutoff}\"")
    expect finish(start_held_up_amend()).exit_code == 5 and time_now() == end
  })
}

test "an old order whose withdrawal isn't confirmed is reported, and a later amend retries it" {
  with_corrected_page(() => {
    Peers.add_quirk("hondana", :fails_withdrawals)
    process = start_command("amend ch")
    wait(1h)
    process.signal(:int)
    amended = finish(process)
    expect amended.exit_code == 3 and amended.stdout.contains("ja at hondana may publish in JP")
    expect amended.stdout.contains("hondana  ja        scheduled\n") and shortfalls(amended) == []

    Peers.drop_quirk("hondana", :fails_withdrawals)
    since = checkpoint()
    expect run_command("amend ch").exit_code == 0 and since.outgoing_calls("PUT").is_empty()
    expect Peers.holds("hondana", "ja") == new_ja
  })
}

test "Ctrl-C or a change to release.json withdraws unconfirmed orders, and keeps confirmed ones" {
  is_signal = each(true, false)
  with_corrected_page(() => {
    write_file("ch/en/1.png", "corrected")
    since = checkpoint()
    process = start_held_up_amend()  // By now panels has confirmed, and inkwell is reviewing.
    if is_signal { process.signal(:int) } else { edit_release(`"10m"`, `"11m"`) }

    amended = finish(process)
    expect amended.exit_code == 5 and amended.stdout.starts_with("tide-42 goes ahead")
    expect shortfalls(amended) == ["ja at hondana old pages", "en at inkwell old pages"]
    expect Peers.holds("panels", "en") == ["corrected in US"]
    expect Peers.holds("hondana", "ja") == old_ja and Peers.will_publish() == everything
    expect Peers.listings_emptied().is_empty()
    expect since.outgoing_calls("DELETE").count(call => call.peer == "hondana") == 1
    expect since.outgoing_calls("PUT /releases").map(call => call.peer) == ["panels", "hondana"]
  })
}

test "a page that changes again is followed until its order goes out, and then only reported" {
  with_corrected_page(() => {
    process = start_command("amend ch")
    wait(15m)
    write_file("ch/ja/1.png", "third")
    write_file("ch/fr/1.png", "too late")
    expect shortfalls(finish(process)) == ["fr at inkwell old pages"]
    expect Peers.holds("hondana", "ja") == ["third in JP"]
  })
}

test "a page that's saved again just as its store approves gets no order for the stale pages" {
  is_being_read = each(false, true)
  with_corrected_page(() => {
    since = checkpoint()
    process = start_command("amend ch")
    wait(20m - 1s)  // The next poll reads the pages, and hears of the approval 4 seconds later.
    set_peer_behavior("hondana", Behavior { path: "/submissions", response: :slow(4s) })

    // That reading then gets past the first page before the edit, and ends after the approval.
    if is_being_read { set_disk_fault(:stalled("ch/ja/2.png")) }
    wait(3s)
    write_file("ch/ja/1.png", "third")
    wait(5s)
    expect process.stderr().contains("ja at hondana: approved")

    set_disk_fault(:ok)
    expect finish(process).exit_code == 0 and Peers.holds("hondana", "ja") == ["third in JP"]
    expect since.outgoing_calls("PUT /releases").size == 1
  })
}

test "a page that's put back needs no new order, and one that's missing is waited for" {
  is_put_back = each(true, false)
  with_corrected_page(() => {
    if not is_put_back { remove_file("ch/ja/1.png") }
    since = checkpoint()
    process = start_command("amend ch")
    wait(15m)
    write_file("ch/ja/1.png", if is_put_back { "page ja/1" } else { "corrected" })
    expect finish(process).exit_code == 0
    expect since.outgoing_calls("PUT /releases").size == if is_put_back { 0 } else { 1 }
  })
}

test "the old order stays until the record has its replacement" {
  is_mended = each(true, false)
  with_corrected_page(() => {
    write_file("ch/fr/1.png", "a typo")  // This keeps the update going until 12:50.
    process = start_held_up_amend()
    set_disk_fault(:full)
    Peers.drop_quirk("hondana", :fails_schedules)
    wait(30m)
    expect Peers.holds("hondana", "ja") == new_ja + old_ja

    if is_mended { set_disk_fault(:ok) }
    amended = finish(process)
    expect amended.exit_code == if is_mended { 5 } else { 3 }
    expect Peers.holds("hondana", "ja") == if is_mended { new_ja } else { new_ja + old_ja }
  })
}

test "no other command can overlap an amend" {
  with_corrected_page(() => {
    runs = tasks.map_index(2, _ => run_command("amend ch"))
    expect runs.map(run => run.exit_code).sorted() == [0, 2]
    expect Peers.holds("hondana", "ja") == new_ja
  })
}
