// Replacing the folder during a command.
import file_details
import io
import server/scenarios {
  HostProcess, Peers, checkpoint, read_file, run_command, start_command, wait, write_file,
}
import ./helpers/fake_stores
import ./helpers/sample
import ./helpers/scene {
  all_but_panels, everything, finish, on_disk, time_to_orders, wait_for_orders, with_release,
}
import ./helpers/troubles { break_schedules, crash_while_waiting_for, mend }

with scenarios, Peers = fake_stores.new()

fn copy_folder(from: Path, to: Path) {
  io.make_folders(to)
  for entry in io.list(from) {
    (source, target): (Path, Path) = ("{from}/{entry.name}", "{to}/{entry.name}")
    if entry.stat.kind is :folder {
      copy_folder(source, target)
    } else {
      io.copy_file(source, target)
    }
  }
}

// Moves a folder to old, and leaves a copy in its place.
fn replace_with_copy(folder: Path) {
  io.rename(folder, "old")
  copy_folder("old", folder)
}

const replaced_headline = "tide-42 is postponed: its folder was replaced.\n"

test "a folder that's replaced during the reviews leaves the orders to the next run" {
  is_copied = each(true, false)
  with_release(() => {
    first = start_command("run ch")
    wait(11m)
    on_disk(() => if is_copied { replace_with_copy("ch") } else { io.remove("ch/state") })
    expect run_command("run ch").exit_code == 0

    stopped = finish(first)
    expect Peers.will_publish() == everything
    expect stopped.exit_code == 1 and stopped.stdout.starts_with(replaced_headline)
    expect run_command("withdraw ch").exit_code == 0 and Peers.will_publish().is_empty()
  })
}

test "a run whose link is pointed at the next chapter saves in its own folder" {
  with_release(() => {
    on_disk(() => file_details.make_symlink("ch", "current"))
    Peers.add_quirk("panels", :refuses_schedules)
    Peers.add_quirk("panels", :fails_withdrawals)
    process = start_command("run current")
    wait_for_orders()

    next_record = `{"chapter": "tide-43"}`
    write_file("next/state/record.json", next_record)
    on_disk(() => {
      io.remove("current")
      file_details.make_symlink("next", "current")
    })

    mend("panels")
    run = finish(process)
    expect read_file("next/state/record.json") == next_record
    expect run.exit_code == 0 and read_file("ch/state/record.json")?.contains("withdrawn") == true
  })
}

// What can happen to the folder ch, or to the link to it that a command was given.
table Swap      | own_record: Text? {
  copied        | "old/state/record.json"
  moved_away    | "old/state/record.json"
  next_chapter  | "old/state/record.json"
  relinked      | "ch/state/record.json"
  state_copied  | "old/record.json"
  state_removed | none
  removed       | none
}

fn Swap.make(self) {
  on_disk(() => match self {
    :copied => replace_with_copy("ch")
    :moved_away => io.rename("ch", "old")
    :next_chapter => {
      replace_with_copy("ch")
      io.save("ch/release.json", io.read_text("ch/release.json").replace("tide-42", "tide-43"))
      io.save("ch/state/record.json", `{"chapter": "tide-43"}`)
    }
    :relinked => {
      copy_folder("ch", "next")
      io.remove("current")
      file_details.make_symlink("next", "current")
    }
    :state_copied => replace_with_copy("ch/state")
    :state_removed => io.remove_tree("ch/state")
    :removed => io.remove_tree("ch")
  })
}

// What a command is doing, and how it has to end if its folder is swapped then.
table Activity     | command: Str | exit_code: Int | headline: Str {
  reviewing        | "run"        | 1              | replaced_headline
  scheduling       | "run"        | 1              | replaced_headline
  recovering       | "run"        | 2              | ""
  withdrawing_rest | "run"        | 0              | "tide-42 goes ahead"
  withdrawing_all  | "withdraw"   | 0              | "tide-42 is postponed: it was withdrawn by hand"
  amending         | "amend"      | 5              | "tide-42 goes ahead"
}

// Starts the command, which is still at it when this returns.
fn Activity.start(self) -> HostProcess {
  if self is :recovering { crash_while_waiting_for("panels") }
  if self is :withdrawing_all | :amending { expect run_command("run ch").exit_code == 0 }
  match self {
    :reviewing => {}
    :scheduling | :recovering => break_schedules("panels", :status(500))
    :withdrawing_rest | :withdrawing_all => {
      Peers.add_quirk("panels", :refuses_schedules)
      Peers.add_quirk("panels", :fails_withdrawals)
    }
    :amending => {
      write_file("ch/en/1.png", "corrected")
      for store in ["inkwell", "panels"] { Peers.add_quirk(store, :fails_schedules) }
    }
  }

  process = start_command("{@command} current")
  wait(if self is :reviewing { 11m } else { time_to_orders })
  process
}

fn Activity.published_afterward(self) -> List<Text> {
  match self {
    :reviewing | :scheduling | :withdrawing_all => []
    :recovering | :withdrawing_rest => all_but_panels
    :amending => everything
  }
}

test "however and whenever its folder is swapped, a command orders no more and saves only there" {
  set_time_limit(120s)
  swap = each(Swap.all)
  activity = each(Activity.all)
  with_release(() => {
    on_disk(() => file_details.make_symlink("ch", "current"))
    process = activity.start()
    swap.make()
    elsewhere = ["ch", "next"]
      .map(folder => "{folder}/state/record.json")
      .filter(path => some(path) != swap.own_record)
    others_records = elsewhere.map(path => read_file(path))
    since = checkpoint()
    for name in sample.store_names { mend(name) }

    run = finish(process)
    expect elsewhere.map(path => read_file(path)) == others_records
    expect since.outgoing_calls("PUT").is_empty()
    expect Peers.will_publish() == activity.published_afterward()
    expect run.stdout.starts_with(activity.headline)
    if activity is :recovering {
      expect run.stderr.contains("its folder was replaced, and stores")
    }

    has_outcome_to_save = activity is not :reviewing | :recovering
    is_unsaved = has_outcome_to_save and swap.own_record is none
    expect run.exit_code == if is_unsaved { 4 } else { activity.exit_code }
    if has_outcome_to_save and swap.own_record is some(path) {
      expect read_file(path)?.contains(`"standing": "withdrawn"`) == true
      expect read_file(path)?.contains("unconfirmed") == false
    }
  })
}
