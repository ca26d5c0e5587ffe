// The files that a run names, and what becomes of them when something goes wrong.
import server/scenarios { read_file, run_command, write_file }
import ./runner { run_line, stopped, with_decks }
import ./samples { mass }

const both = "a.bdf b.bdf -o out -m map"

test "files that can't be used" with scenarios {
  (arguments, message) = each(
    ("a.bdf c.bdf -o out -m map", "c.bdf: no such file or folder"),
    ("a.bdf ./a.bdf -o out -m map", "./a.bdf is given twice"),
    ("a.bdf a.dat -o out -m map", "two decks would both be called a, so rename one"),
    ("a.bdf -o ./a.bdf -m map", "a.bdf is an input, so it can't be an output too"),
    ("a.bdf -o out -m a.bdf", "a.bdf is an input, so it can't be an output too"),
    ("a.bdf -o new -m ./new", "--out and --map are the same file"),
  )
  with_decks([mass], () => {
    write_file("a.dat", mass)
    expect run_line(arguments) == stopped(2, message)
  })
}

test "a run needs a deck" with scenarios { expect runner.run([]).exit_code == 2 }

test "if one output can't be started, the other isn't changed" with scenarios {
  with_decks([mass], () => {
    expect run_line("a.bdf -o nowhere/out -m map")
      == stopped(3, "nowhere/out: no such file or folder")
    expect run_line("a.bdf -o out -m nowhere/map")
      == stopped(3, "nowhere/map: no such file or folder")
  })
}

fn leave_room(bytes: Int) {
  scenarios.main_host().edit_disk(disk => { disk.free_bytes = bytes })
}

test "a disk with room for just the map changes neither file" with scenarios {
  with_decks([mass, "$ a note\n".repeat(100) + mass], () => {
    leave_room(500)
    expect run_line(both) == stopped(3, "out: the disk is full")
  })
}

test "however little room there is, both files are replaced or neither is" with scenarios {
  room = 50 * each(0..=10)
  with_decks([mass, mass], () => {
    expect run_command("a.bdf b.bdf -o whole_out -m whole_map").exit_code == 0
    leave_room(room)
    exit_code = run_command(both).exit_code

    if exit_code == 0 {
      expect read_file("out") == read_file("whole_out")
      expect read_file("map") == read_file("whole_map")
    } else {
      expect exit_code == 3 and room < 500
      expect read_file("out") == "old deck" and read_file("map") == "old map"
    }
  })
}

test "whatever fails, each file is whole, and the deck is never newer than the map" with scenarios {
  with_decks([mass, mass], () => {
    expect run_command("a.bdf b.bdf -o whole_out -m whole_map").exit_code == 0
    ended = simulate(() => run_command(both))
    scenarios.power_loss()

    (deck, map) = (read_file("out"), read_file("map"))
    expect map == "old map" or map == read_file("whole_map")
    if ended.exit_code == 0 or deck != "old deck" {
      expect deck == read_file("whole_out") and map == read_file("whole_map")
    }

    if ended.exit_code is 1 | 2 { expect deck == "old deck" and map == "old map" }
  })
}
