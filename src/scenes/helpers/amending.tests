// Releases that have gone ahead, and have something to amend.
import server/scenarios {
  HostProcess, Peers, run_command, set_peer, start_command, wait, write_file,
}
import ./fake_stores
import ./scene { everything, with_release, with_release_out }
import ./troubles { Holdup }

with scenarios, Peers = fake_stores.new()

// The release has gone ahead at 11:50 without panels, whose review closes at 13:20.
pub fn with_panels_left_out(story: fn()) {
  with_release(() => {
    set_peer("panels", :down)
    expect run_command("run ch").exit_code == 0
    set_peer("panels", :ok)
    story()
  })
}

// Kills an amend whose order has reached panels, unknown to the record.
pub fn kill_amend_as_panels_joins() {
  Holdup.acts_late.start("panels")
  process = start_command("amend ch")
  wait(11m)
  process.signal(:kill)
  set_peer("panels", :ok)
  expect Peers.will_publish() == everything
}

// The release has gone ahead, and a page of ja has been corrected. Its review takes until 09:45.
pub fn with_corrected_page(story: fn()) {
  with_release_out(() => {
    write_file("ch/ja/1.png", "corrected")
    story()
  })
}

pub const old_ja: List<Text> = ["page ja/1 in JP"]
pub const new_ja: List<Text> = ["corrected in JP"]

// Starts an amend whose new order for ja is being retried by the time that this returns.
pub fn start_held_up_amend() -> HostProcess {
  Peers.add_quirk("hondana", :fails_schedules)
  process = start_command("amend ch")
  wait(21m)
  expect process.stderr().contains("ja at hondana: the schedule isn't confirmed")
  process
}
