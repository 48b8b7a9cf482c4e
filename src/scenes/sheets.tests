// Publishing a sheet, reporting on it, and taking it back.
import server/scenarios
import ../samples { published, row_of, sheet_of, square, upload }
import ./harness {
  connect, expect_cut_off, expect_notices, expect_ok, expect_open, expect_shortages,
  restart_after_power_loss, send, subscribe, with_broker, with_orders, with_sheet,
}

with scenarios

// ## Publishing

test "a published sheet survives a power failure" {
  with_broker(() => {
    connect("shop")
    expect send("shop", upload("s")) == published
    restart_after_power_loss()
    expect send("shop", upload("s")) == "ERR sheet-exists"
  })
}

test "a sheet that's cut off before END isn't published" {
  with_broker(() => {
    connect("shop")
    expect send("shop", upload("s").trim_suffix("\nEND")) == ""
    connect("shop")
    expect send("shop", upload("s")) == published
  })
}

test "a bad line closes the connection, and the lines after it aren't run" {
  with_broker(() => {
    connect("shop")
    expect_cut_off("SHEET a/b\n{upload("s")}", "ERR bad-name")
    expect send("shop", upload("s")) == published
  })
}

test "a sheet that's refused can be mended and sent again" {
  with_broker(() => {
    connect("shop")
    expect send("shop", upload("s").replace("110,0", "90,50")) == "ERR contours-touch 5 6"
    expect send("shop", upload("s").replace("PART 2", "PART 1")) == "ERR not-an-outline 1"
    expect send("shop", upload("s").replace("PART 6 ann tag\n", "")) == "ERR no-owner 6"
    expect send("shop", upload("s")) == published
  })
}

// ## Reports

test "the shop reports progress, skips and restarts, and can ask where it left off" {
  with_sheet(() => {
    expect send("shop", "REACHED s 1 3\nSKIP s 2 3 3\nREACHED s 3 6\nRESTART s 4 2")
      == "OK\nOK\nOK\nOK"
    restart_after_power_loss()
    expect send("shop", "STATUS s")
      == "OK step 2 next-report 5 waiting 0 delayed 1 finished 1 spoiled 1"
  })
}

test "a refused report changes nothing, and holds back the reports after it" {
  with_sheet(() => {
    expect send("shop", "SKIP s 1 3 3\nREACHED s 2 7") == "ERR laser-is-at 1\nERR next-report-is 1"
    expect send("shop", "REACHED s 1 8") == "ERR no-such-step"
    expect send("shop", "REACHED other 1 2") == "ERR no-such-sheet"
    expect send("shop", "STATUS s")
      == "OK step 1 next-report 1 waiting 3 delayed 0 finished 0 spoiled 0"
  })
}

test "a malformed report is refused for its length, then its steps, then its sheet, then its number" {
  with_sheet(() => {
    for (verb, steps) in [("REACHED", " 1"), ("SKIP", " 1 1"), ("RESTART", " 1"), ("CLOSE", "")] {
      expect_cut_off("{verb} a/b x{steps} x", "ERR bad-command")
      expect_cut_off("{verb} a/b{steps}", "ERR bad-command")
      if steps != "" {
        expect_cut_off("{verb} a/b 1{steps.replace("1", "0")}", "ERR bad-number")
      }

      expect_cut_off("{verb} a/b x{steps}", "ERR bad-name")
      expect_cut_off("{verb} s x{steps}", "ERR bad-number")
    }
  })
}

test "a closed sheet takes no more reports, and can't be published again" {
  with_sheet(() => {
    expect send("shop", "CLOSE s 1") == "OK"
    expect send("shop", "CLOSE s 1\nSTATUS s") == "ERR sheet-closed\nERR sheet-closed"
    expect send("shop", upload("s")) == "ERR sheet-closed"
    expect send("shop", upload("s").replace("washer", "shim")) == "ERR sheet-closed"
    expect send("shop", upload("s").replace("PART 6 ann tag\n", "")) == "ERR no-owner 6"
  })
}

// ## Repeats, and what only looks like one

test "a faulty sheet closes the connection only under an open sheet's name" {
  with_sheet(() => {
    rings = List.filled_by(35, i => square(-i, -i, 2 * i + 1))
    faults: List<(List<Text>, List<Text>, Text)> = [
      ([], [], "ERR empty-sheet"),
      ([square(0, 0, 9), square(5, 5, 9)], [], "ERR contours-touch 1 2"),
      ([square(0, 0, 9)], [], "ERR no-owner 1"),
      ([rings[0], rings[1]], ["1 ann pin"], "ERR not-an-outline 1"),
      (rings, ["1 ann pin"], "ERR too-deep 1"),
    ]
    for (contours, parts, error) in faults {
      expect_cut_off("{sheet_of("s", contours, parts)}\nREACHED s 1 7", error)
      expect send("shop", "{sheet_of("new", contours, parts)}\nSTATUS s")
        == "{error}\nOK step 1 next-report 1 waiting 3 delayed 0 finished 0 spoiled 0"
    }
  })
}

// Bob's disc lies in the window of one of Ann's frames, which lies in the window of the other. Each
// frame's bolt hole is cut last, so tabs hold both, and neither shows which of them is outside.
fn disc_in_frames(first_size: Int, second_size: Int, disc_at: Int = 0) -> Text {
  var contours: List<Text> = [square(disc_at, 0, 2)]
  for size in [first_size, second_size] {
    contours.push(square(10 - size, 10 - size, 2 * size - 20))
    contours.push(square(-size, -size, 2 * size))
  }

  for size in [first_size, second_size] { contours.push(square(size - 6, 0, 2)) }

  sheet_of("d", contours, ["1 bob disc", "3 ann first", "5 ann second"])
}

test "a repeat has the same cuts that set a part loose, however those nest" {
  with_broker(() => {
    connect("shop")
    expect send("shop", disc_in_frames(20, 40)) == "OK steps 7 parts 3"
    expect send("shop", disc_in_frames(40, 20)) == "ERR sheet-exists"
    expect_cut_off(disc_in_frames(20, 40, disc_at: 24), "ERR sheet-differs")
  })
}

// ## Mistaken and forgotten sheets

test "a mistaken sheet can be withdrawn, and then hides no shortage and spoils no part" {
  with_orders(["ann po a 5"], () => {
    for name in ["ann", "bob"] { expect subscribe(name) == "OK latest 0" }
    mistaken = row_of("w", List.filled(5, "ann a po"[..]) + ["bob anns-lid"])
    expect send("shop", mistaken) == "OK steps 12 parts 6"
    corrected = row_of("w2", List.filled(3, "ann a po"[..]) + ["ann anns-lid"])
    expect send("shop", corrected) == "OK steps 8 parts 4"
    expect_shortages([])

    expect_ok("WITHDRAW w")
    expect_shortages(["ann po a 2"])
    expect send("shop", "CLOSE w 1") == "ERR sheet-closed"
    for name in ["ann", "bob"] { expect_notices(name, []) }
  })
}

test "a forgotten sheet that hides a shortage can be found" {
  with_orders(["ann po a 1"], () => {
    expect send("shop", "{row_of("d", ["ann a po"])}\nSKIP d 1 1 2") == "OK steps 2 parts 1\nOK"
    expect_shortages([])
    expect_open(["d step 3 next-report 2 waiting 0 delayed 1 finished 0 spoiled 0"])

    expect send("shop", "CLOSE d 2") == "OK"
    expect_shortages(["ann po a 1"])
    expect_open([])
  })
}
