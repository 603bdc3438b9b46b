// A run's reviews, before any order is sent.
import server/scenarios {
  Behavior, Peers, checkpoint, remove_file, run_command, set_peer, set_peer_behavior, start_command,
  wait, write_file,
}
import ./helpers/fake_stores
import ./helpers/scene {
  everything, finish, time_now, wait_for_orders, wait_for_required_approvals, with_release,
}

with scenarios, Peers = fake_stores.new()

test "the stores review at the same time, and the run ends with the slowest" {
  with_release(() => {
    expect run_command("run ch").exit_code == 0
    expect time_now() == "09:30"
  })
}

test "a corrected page is resubmitted by itself" {
  with_release(() => {
    write_file("ch/ja/2.png", "a typo")
    process = start_command("run ch")
    wait(1h)
    expect process.stderr().contains("ja at hondana: rejected: a typo")

    since = checkpoint()
    write_file("ch/ja/2.png", "corrected")
    expect finish(process).exit_code == 0
    expect since.outgoing_calls("PUT /pages").map(call => call.body) == ["corrected"]
  })
}

test "a review that fails is resubmitted, and one that's rejected isn't" {
  with_release(() => {
    Peers.add_quirk("hondana", :fails_once)
    Peers.add_quirk("panels", :rejects_all)
    since = checkpoint()
    expect run_command("run ch").exit_code == 0
    submissions = since.outgoing_calls("PUT /submissions")
    expect submissions.count(call => call.peer == "hondana") == 2
    expect submissions.count(call => call.peer == "panels") == 1
    expect time_now() == "11:50"
  })
}

test "a page and a store that turn up late still make it" {
  with_release(() => {
    remove_file("ch/ja/1.png")
    set_peer("hondana", :down)
    process = start_command("run ch")
    wait(1h)
    write_file("ch/ja/1.png", "at last")
    wait(90m)
    set_peer("hondana", :ok)
    run = finish(process)
    expect run.exit_code == 0
    expect run.stderr.contains("ja at hondana: submitting later than its lead time")
  })
}

test "an edit just before the reviews close voids the approval" {
  with_release(() => {
    Peers.add_quirk("panels", :rejects_all)
    process = start_command("run ch")
    wait(170m - 100ms)
    write_file("ch/ja/1.png", "redrawn")
    run = finish(process)
    expect run.exit_code == 1 and run.stdout.contains("only a different page list is approved")
  })
}

test "a language loses its approval when one of its pages can no longer be read" {
  delay = each(21m, 170m - 100ms)
  with_release(() => {
    Peers.add_quirk("panels", :rejects_all)
    process = start_command("run ch")
    wait(delay)
    expect process.stderr().contains("ja at hondana: approved")

    since = checkpoint()
    remove_file("ch/ja/2.png")
    run = finish(process)
    expect run.exit_code == 1 and since.outgoing_calls("PUT /releases").is_empty()
    expect run.stdout.starts_with("tide-42 is postponed: no store approved ja in time.")
    expect run.stdout.contains("hondana  ja        can't read ja/2.png: no such file or folder\n")
  })
}

test "an optional language whose page can no longer be read is left out" {
  with_release(() => {
    Peers.add_quirk("panels", :rejects_all)
    process = start_command("run ch")
    wait_for_orders()
    expect process.stderr().contains("fr at inkwell: approved")

    remove_file("ch/fr/1.png")
    expect finish(process).exit_code == 0
    expect Peers.will_publish() == ["en at inkwell", "ja at hondana"]
  })
}

test "a store that approves a different page list hasn't approved" {
  with_release(() => {
    Peers.add_quirk("hondana", :drops_last_page)
    run = run_command("run ch")
    expect run.exit_code == 1 and run.stdout.contains("only a different page list is approved")
  })
}

test "an approval that's taken back no longer counts, but one outlasts an outage" {
  with_release(() => {
    process = start_command("run ch")
    wait_for_required_approvals()
    Peers.add_quirk("hondana", :rejects_all)
    set_peer("panels", :down)
    run = finish(process)
    expect run.exit_code == 1 and run.stdout.contains("hondana  ja        rejected: a typo")
    expect run.stdout.contains("panels   en        approved")
  })
}

// Has the only store for ja approve it, and then answer each poll with this.
fn expect_approval_lost_to(body: Text) {
  with_release(() => {
    process = start_command("run ch")
    wait_for_required_approvals()
    expect process.stderr().contains("ja at hondana: approved")

    since = checkpoint()
    set_peer_behavior("hondana", Behavior { path: "/submissions", response: :status(200), body })
    expect finish(process).exit_code == 1 and since.outgoing_calls("PUT /releases").is_empty()
  })
}

test "a rejection whose reason is null takes an approval back" {
  expect_approval_lost_to(`{"state":"rejected","reason":null}`)
}

test "any state but approved takes an approval back, whatever else the reply has" {
  state = each("rejected", "failed", "in_review", "needs_pages", "revoked")
  rest = each("", `,"reason":null`, `,"reason":{"code":7}`, `,"reason":"x","missing":3`)
  expect_approval_lost_to("\{\"state\":\"{state}\"{rest}\}")
}

test "a page that comes back doesn't revive an approval that was taken back meanwhile" {
  with_release(() => {
    process = start_command("run ch")
    wait_for_required_approvals()
    remove_file("ch/ja/2.png")
    wait(20m)
    Peers.add_quirk("hondana", :rejects_all)
    wait(1h)

    since = checkpoint()
    set_peer("hondana", :slow(1s))  // Reading the pages is quicker than asking the store again.
    write_file("ch/ja/2.png", "page ja/2")
    run = finish(process)
    expect run.exit_code == 1 and since.outgoing_calls("PUT /releases").is_empty()
    expect run.stdout.contains("hondana  ja        rejected: a typo")
  })
}

test "an approval counts again once its page is back, even if the store is down by then" {
  with_release(() => {
    process = start_command("run ch")
    wait_for_required_approvals()
    remove_file("ch/ja/2.png")
    set_peer("hondana", :down)
    wait(1h)
    write_file("ch/ja/2.png", "page ja/2")
    wait(15m)
    expect Peers.will_publish() == ["en at inkwell", "en at panels", "fr at inkwell"]

    set_peer("hondana", :ok)
    expect finish(process).exit_code == 0 and Peers.will_publish() == everything
  })
}

test "an approval in the last seconds is heard, however seldom it polls" {
  with_release(() => {
    wait(155m - 5s)
    expect run_command("run ch").exit_code == 0
    expect Peers.will_publish() == ["en at panels", "ja at hondana"]
  })
}

test "an upload may take the store's whole upload time" {
  with_release(() => {
    set_peer_behavior("hondana", Behavior { path: "/pages", response: :slow(5m) })
    since = checkpoint()
    run = run_command("run ch")
    expect run.exit_code == 0 and not run.stderr.contains("later than its lead time")
    expect since.outgoing_calls("PUT /pages").count(call => call.peer == "hondana") == 2
  })
}

test "the report says why a store couldn't be reached" {
  with_release(() => {
    set_peer("hondana", :down)
    run = run_command("run ch")
    expect run.exit_code == 1 and run.stdout.contains("connection refused")
  })
}

test "nothing is sent if a store's token is missing" {
  with_release(() => {
    remove_file("ch/tokens/panels")
    since = checkpoint()
    run = run_command("run ch")
    expect run.exit_code == 2 and run.stderr.contains("can't call panels")
    expect since.outgoing_calls("").is_empty()
  })
}
